import tasks
import server/scenarios { TestClient, kill, start }
import ./account { joined, signed_in }
import ./history { promised_weekly }
import ./main { play }
import ./people { invited }
import ./projects

with scenarios

// Ann leads Atlas, which has three forecasts, and Eve is an executive.
pub fn atlas_scene() -> (TestClient, TestClient, Text) {
  (ann, (eve, _)) = (joined("ann"), invited("eve", :executive))
  (copy ann, eve, promised_weekly(ann, "Atlas", ["2027-04-30", "2027-05-10", "2027-05-07"]))
}

pub fn threads_of(person: TestClient, id: Str) -> List<Thread> {
  person.send(Server.history.of(id)).threads
}

test "a question stays with its forecast, and its answer lasts through a restart" {
  play(() => {
    (ann, eve, atlas) = atlas_scene()
    id = eve.send(Server.questions.ask(atlas, 2, "Which vendor?"))
    _ = eve.send(Server.questions.ask(atlas, 3, "What was dropped?"))
    ann.send(Server.questions.answer(atlas, id, "Acme."))
    kill()
    start([])

    shown = threads_of(eve, atlas)
    expect shown.map(it => (it.forecast_number, it.question.author)) == [(2, "eve"), (3, "eve")]
    expect shown[0].answer?.text == "Acme." and shown[0].answer?.author == "ann"
    expect shown[1].answer is none
    expect eve.send(Server.projects.list()).projects[0].waiting_questions == 1
  })
}

test "only an executive asks, and only about a forecast that's there" {
  play(() => {
    (ann, eve, atlas) = atlas_scene()
    asking = Server.questions.ask(atlas, 1, "Why?")
    expect ann.send(asking) fails e and e.message == "Only an executive can ask about a forecast."
    expect joined("bo").send(asking) fails e and e.kind is :not_found
    expect eve.send(Server.questions.ask(atlas, each(0, 4), "Why?")) fails e
      and e.message == "This project has no such forecast."
  })
}

test "only the project's lead answers, and not by way of a project of their own" {
  play(() => {
    (_, eve, atlas) = atlas_scene()
    (bo, id) = (joined("bo"), eve.send(Server.questions.ask(atlas, 1, "Why?")))
    answering = Server.questions.answer(atlas, id, "Flu.")
    expect each(eve, signed_in("admin")).send(answering) fails e
      and e.message == "Only this project's lead can answer its questions."
    expect bo.send(answering) fails e and e.kind is :not_found

    beacon = promised_weekly(bo, "Beacon", ["2027-06-01"])
    expect bo.send(Server.questions.answer(beacon, id, "Flu.")) fails e and e.kind is :not_found
    expect bo.send(Server.questions.list()).all(project => project.threads.is_empty())
  })
}

test "questions that are asked at once are all kept, but only one of two answers is" {
  play(() => {
    (ann, eve, atlas) = atlas_scene()
    executives = [eve, signed_in("admin")]
    simulate(only: [], () => {
      _ = tasks.map_index(2, i => executives[i].post_call(Server.questions.ask(atlas, 1, "Why?")))
      asked = threads_of(ann, atlas)
      expect asked.size == 2

      replies =
        tasks.map_index(2, i => ann.post_call(Server.questions.answer(atlas, asked[0].id, "{i}")))
      saved = replies.find_where(reply => reply.status() == 200) else panic("neither was saved")
      expect replies[1 - saved].contains("already been answered")
      expect threads_of(ann, atlas)[0].answer?.text == "{saved}"
    })
  })
}
