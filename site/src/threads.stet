// A question with its answer, and the forms that write them.
import avatar { Avatar }
import widgets/relative_time { RelativeTime }
import ../../src/questions { Post, Thread }

// `children` takes the place of an answer that hasn't come.
pub view ThreadView(thread: Thread, children: view()) {
  <div class="thread">
    <PostView post={thread.question} verb="asked"/>
    <div class="reply">
      if thread.answer is some(answer) {
        <PostView post={answer} verb="answered"/>
      } else {
        children()
      }
    </div>
  </div>
}

view PostView(post: Post, verb: Str) {
  <div class="post">
    <Avatar name={post.author}/>
    <small class="muted">
      <b>{post.author}</b>
      " {verb} "
      <RelativeTime at={post.at} is_past={true}/>
    </small>
    <p>{post.text}</p>
  </div>
}

pub view AskForm(project_id: Text, forecast_number: Int) {
  <form
    class="post-form"
    on.submit={
      _ = await Server.questions.ask(project_id, forecast_number, form)
      form.reset()
    }
  >
    <div>
      <label>"Ask about this forecast" <textarea name="text" rows="2" required></textarea></label>
    </div>
    <button>"Ask"</button>
  </form>
}

pub view AnswerForm(project_id: Text, thread: Thread) {
  <form class="post-form" on.submit={await Server.questions.answer(project_id, thread.id, form)}>
    <div>
      <textarea
        name="text"
        rows="2"
        aria-label="Your answer to “{thread.question.text}”"
        placeholder="Your answer, which can't be edited later"
        required
      ></textarea>
    </div>
    <button aria-label="Answer “{thread.question.text}”">"Answer"</button>
  </form>
}
