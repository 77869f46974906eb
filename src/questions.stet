// Executives' questions about forecasts, and the leads' answers.
import calls
import server/backend { Tx, User }
import server/private_rows { Private }
import ./access { OpenProject, unanswered }
import ./account
import ./notices
import ./permissions
import ./privacy
import ./project_rows { saved_under }
import ./state { Answer, Message, Question, State }

pub data Post { text: Text, author: Text, at: Moment }

pub data Thread { key id: Text, forecast_number: Int, question: Post, answer: Post? }

// `threads` is oldest first.
pub data ProjectThreads { key id: Text, name: Text, is_mine: Bool, threads: List<Thread> }

// Whether these are all of a project's questions, in order, each with its own answer if it has one.
pub spec fn are_threads_of(listed: [Thread], db: State, project_id: Str) -> Bool {
  saved = saved_under(db.questions, project_id)
  listed.size == saved.size and every i, thread in listed {
    (key, question) = (saved[i].0, access.contents(saved[i].1))
    thread.id == key.1
      and thread.forecast_number == question.forecast_number
      and thread.question.says(db, question.text, question.author_id, question.at)
      and match (thread.answer, db.answers.row((project_id, key.1))) {
        (some(shown), some(stored)) => {
          answer = access.contents(stored)
          shown.says(db, answer.text, answer.author_id, answer.at)
        }
        (none, none) => true
        else => false
      }
  }
}

spec fn Post.says(self, db: State, text: Str, author_id: Str, at: Moment) -> Bool {
  @text == text and @author == (db.names.row(author_id) else "") and @at == at
}

// Oldest first.
pub fn threads(db: State, project: OpenProject) -> List<Thread> {
  claim are_threads_of(result, db, project.id)

  project.questions(db).map(((id, question)) => Thread {
    id,
    forecast_number: question.forecast_number,
    question: post(db, question.text, question.author_id, question.at),
    answer: project.answer(db, id)
      .map(answer => post(db, answer.text, answer.author_id, answer.at)),
  })
}

fn post(db: State, text: Str, author_id: Str, at: Moment) -> Post {
  Post { text, author: account.name_of(db, author_id), at }
}

export query list(user: User, db: State) -> List<ProjectThreads> {
  spec person = permissions.reader(user)
  claim succeeds
    and result.map(it => it.id) == person.project_ids(db)
    and every it in result { it.is_mine == person.leads(db, it.id) }
  claim succeeds and every it in result {
    db.projects.row(it.id)?.name == it.name and are_threads_of(it.threads, db, it.id)
  }

  access.projects(db, access.reading(user)).map(project => ProjectThreads {
    id: project.id,
    name: project.row.name,
    is_mine: project.is_led_by_caller,
    threads: threads(db, project),
  })
}

// How many questions the user has to answer.
export query waiting_for_me(user: User, db: State) -> Int {
  spec person = permissions.reader(user)
  spec mine = person.project_ids(db).filter(id => person.leads(db, id))
  claim succeeds and result == mine.sum(id => unanswered(db, id))

  opened = access.projects(db, access.reading(user))
  led = opened.filter(project => project.is_led_by_caller)
  prove every project in opened { project.is_led_by_caller == person.leads(db, project.id) }
  prove identical(led, opened.filter(project => person.leads(db, project.id)))
  prove identical(led.map(project => project.id), mine)
  prove led.sum(project => unanswered(db, project.id)) == mine.sum(id => unanswered(db, id))
  led.sum(project => project.waiting_count(db))
}

// Returns the question's id. A forecast never changes, so its number says just what was asked
// about.
export mutation ask(
  edit db: State,
  edit tx: Tx,
  project_id: Text,
  forecast_number: Int,
  text: Message,
) -> Text {
  claim succeeds
    == (permissions.writer(old tx).may(:ask, old db, project_id)
      and (old db).forecasts.row((project_id, forecast_number)) is not none)
  claim if succeeds {
    db.questions.row((project_id, result)) is some(stored)
      and access.contents(stored)
        == Question { forecast_number, text, author_id: tx.user_id, at: tx.now }
  }

  claim db.projects.row(project_id) == (old db).projects.row(project_id)
  claim privacy.changes_only(project_id, old db, db)

  project = access.project_to(:ask, db, tx, project_id)
  if not db.forecasts.has((project_id, forecast_number)) {
    fail calls.not_found("This project has no such forecast.")
  }

  id = tx.new_id()
  question = Question { forecast_number, text, author_id: tx.user_id, at: tx.now }
  db.questions.insert((project_id, id), Private(project_id, question))
  notices.queue(edit tx, project.row.lead_id, project_id, :asked(forecast_number))
  id
}

export mutation answer(
  edit db: State,
  edit tx: Tx,
  project_id: Text,
  question_id: Text,
  text: Message,
) {
  claim succeeds
    == (permissions.writer(old tx).may(:answer, old db, project_id)
      and (old db).questions.row((project_id, question_id)) is not none
      and (old db).answers.row((project_id, question_id)) is none)
  claim if succeeds {
    db.answers.row((project_id, question_id)) is some(stored)
      and access.contents(stored) == Answer { text, author_id: tx.user_id, at: tx.now }
  }

  claim db.projects.row(project_id) == (old db).projects.row(project_id)
  claim privacy.changes_only(project_id, old db, db)

  project = access.project_to(:answer, db, tx, project_id)
  question = project.question(db, question_id)
    else fail calls.not_found("This project has no such question.")
  if db.answers.has((project_id, question_id)) {
    fail calls.invalid("That question has already been answered, and an answer can't be changed.")
  }

  reply = Answer { text, author_id: tx.user_id, at: tx.now }
  db.answers.insert((project_id, question_id), Private(project_id, reply))
  notices.queue(edit tx, question.author_id, project_id, :answered(question.forecast_number))
}
