// The questions on every project that someone can see. Each is answered beside its chart.
import ../../src/questions { ProjectThreads, Thread }
import ./layout { Shell }
import ./threads { ThreadView }

data Listed { project_id: Text, project: Text, is_mine: Bool, thread: Thread }

view QuestionsScreen() at "/questions" in Shell {
  live projects = await Server.questions.list()
  live all = @projects.flat_map(listed_threads)
  live waiting = @all.filter(it => it.thread.answer is none).sorted_by(it => it.thread.question.at)
  live answered = @all
    .filter(it => it.thread.answer is not none)
    .sorted_by(it => it.thread.answer?.at else Moment.epoch())
    .reversed()

  <title>"Questions"</title>
  <h1>"Questions"</h1>
  <section class="waiting">
    <h2>"Waiting for an answer"</h2>
    <ThreadList threads={@waiting} empty="No question is waiting."/>
  </section>
  <section class="answered">
    <h2>"Answered"</h2>
    <ThreadList threads={@answered} empty="Answers will be listed here, newest first."/>
  </section>
}

fn listed_threads(project: ProjectThreads) -> List<Listed> {
  project.threads.map(thread => Listed {
    project_id: project.id,
    project: project.name,
    is_mine: project.is_mine,
    thread,
  })
}

view ThreadList(threads: List<Listed>, empty: Str) {
  if threads.is_empty() { <p class="muted">{empty}</p> }
  <ul class="card-grid">
    for listed in threads key listed.thread.id { <ThreadCard listed={listed}/> }
  </ul>
}

view ThreadCard(listed: Listed) {
  number = listed.thread.forecast_number
  address: Href = "/projects/{listed.project_id}?forecast={number}"

  <li class="card stack">
    <h3><a href={address}>"{listed.project}, forecast {number}"</a></h3>
    <ThreadView thread={listed.thread}>
      if listed.is_mine {
        <a class="button" href={address}>"Answer beside the chart"</a>
      } else {
        <span class="muted">"No answer yet"</span>
      }
    </ThreadView>
  </li>
}
