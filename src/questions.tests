import tasks
import test_tabs { css }
import server/scenarios { becomes_true, kill, start, wait }
import ./helpers/accounts { invited, signed_in }
import ./helpers/steps { atlas_scene, forecast, promised_weekly, threads_of }
import ./main { play }
import ./projects

with scenarios

test "a question stays with its forecast, and its answer lasts through a restart" {
  play(() => {
    (ann, eve, atlas) = atlas_scene()
    id = eve.send(Server.questions.ask(atlas, 2, "Which vendor?"))
    _ = eve.send(Server.questions.ask(atlas, 3, "What was dropped?"))
    ann.send(Server.questions.answer(atlas, id, "Acme."))
    kill()
    start([])

    shown = threads_of(eve, atlas)
    expect shown.map(it => (it.forecast_number, it.question.author)) == [(2, "eve"), (3, "eve")]
    expect shown[0].answer?.text == "Acme." and shown[0].answer?.author == "ann"
    expect shown[1].answer is none
    expect eve.send(Server.projects.list()).projects[0].waiting_questions == 1
  })
}

test "only an executive asks, and only about a forecast that's there" {
  play(() => {
    (ann, eve, atlas) = atlas_scene()
    asking = Server.questions.ask(atlas, 1, "Why?")
    expect ann.send(asking) fails e and e.message == "Only an executive can ask about a forecast."
    expect invited("bo").send(asking) fails e and e.kind is :not_found
    expect eve.send(Server.questions.ask(atlas, each(0, 4), "Why?")) fails e
      and e.message == "This project has no such forecast."
  })
}

test "only the project's lead answers, and not by way of a project of their own" {
  play(() => {
    (_, eve, atlas) = atlas_scene()
    (bo, id) = (invited("bo"), eve.send(Server.questions.ask(atlas, 1, "Why?")))
    answering = Server.questions.answer(atlas, id, "Flu.")
    expect each(eve, signed_in("admin")).send(answering) fails e
      and e.message == "Only this project's lead can answer its questions."
    expect bo.send(answering) fails e and e.kind is :not_found

    beacon = promised_weekly(bo, "Beacon", ["2027-06-01"])
    expect bo.send(Server.questions.answer(beacon, id, "Flu.")) fails e and e.kind is :not_found
    expect bo.send(Server.questions.list()).all(project => project.threads.is_empty())
  })
}

test "questions that are asked at once are all kept, but only one of two answers is" {
  play(() => {
    // Each order that's tried replays this, so it's kept shorter than `atlas_scene`.
    ann = invited("ann")
    atlas = promised_weekly(ann, "Atlas", ["2027-04-30"])
    executives = [invited("eve", :executive), signed_in("admin")]
    simulate(only: [], () => {
      _ = tasks.map_index(2, i => executives[i].post_call(Server.questions.ask(atlas, 1, "Why?")))
      asked = threads_of(ann, atlas)
      expect asked.size == 2

      replies =
        tasks.map_index(2, i => ann.post_call(Server.questions.answer(atlas, asked[0].id, "{i}")))
      saved = replies.find_where(reply => reply.status() == 200) else panic("neither was saved")
      expect replies[1 - saved].contains("already been answered")
      expect threads_of(ann, atlas)[0].answer?.text == "{saved}"
    })
  })
}

// ## Through the page

test "an executive asks about a dot, and the lead answers beside the chart" with test_tabs {
  play(() => {
    (ann, eve, atlas) = atlas_scene()
    office = eve.open_tab("/projects/{atlas}")
    office.click("Forecast 2")
    office.type("Ask about this forecast", "Which vendor?")
    office.click("Ask")
    expect office.is_visible("Waiting for ann") and office.value("Ask about this forecast") == ""
    expect office.count(css("[aria-label='Forecast 2'] .unanswered")) == 1

    desk = ann.open_tab("/")
    expect desk.texts(css("nav .badge")) == ["1"] and office.count(css("nav .badge")) == 0
    expect desk.texts(css(".to-do small")) == ["You have 1 question to answer."]
    desk.click("Answer for Atlas")
    expect desk.is_visible("Forecast 2 of 3") and not desk.is_visible("Ask")
    desk.type("Your answer to “Which vendor?”", "Acme.")
    desk.click("Answer “Which vendor?”")
    expect desk.is_visible("Forecast 2 of 3") and desk.count(css("nav .badge")) == 0

    expect becomes_true(15s, () => office.texts(css(".post p")) == ["Which vendor?", "Acme."])
    expect office.texts(css(".post b")) == ["eve", "ann"]
    expect office.count(css(".dot .question-mark")) == 1
      and office.count(css(".dot .unanswered")) == 0
  })
}

test "a new forecast doesn't change which one an executive is asking about" with test_tabs {
  play(() => {
    (ann, eve, atlas) = atlas_scene()
    tab = eve.open_tab("/projects/{atlas}")
    tab.type("Ask about this forecast", "What was dropped?")
    forecast(ann, atlas, "2027-06-01")
    expect becomes_true(15s, () => tab.is_visible("Forecast 3 of 4"))
    tab.set_network(each(:ok, :lost_reply(1)))
    tab.click("Ask")
    wait(45s)
    expect threads_of(eve, atlas).map(it => it.forecast_number) == [3]
  })
}

test "a second answer from a slow tab is refused, and the lead is told" with test_tabs {
  play(() => {
    (ann, eve, atlas) = atlas_scene()
    id = eve.send(Server.questions.ask(atlas, 1, "Why?"))
    tab = ann.open_tab("/projects/{atlas}")
    tab.type("Your answer to “Why?”", "Second.")
    tab.set_network(:late_request(2s))
    tab.click("Answer “Why?”")
    ann.send(Server.questions.answer(atlas, id, "First."))
    expect becomes_true(15s, () => tab.has_text(css("body"), "already been answered"))
    expect threads_of(ann, atlas)[0].answer?.text == "First."
  })
}

test "the longest wait and the newest answer are listed first, and lead to their forecasts"
    with test_tabs {
  play(() => {
    (ann, eve, atlas) = atlas_scene()
    tab = eve.open_tab("/questions")
    expect tab.is_visible("No question is waiting.")
    ids = [(2, "A?"), (3, "B?"), (1, "C?"), (1, "D?")].map(((number, text)) => {
      wait(1m)
      eve.send(Server.questions.ask(atlas, number, text))
    })

    for i in [3, 1] {
      wait(1m)
      ann.send(Server.questions.answer(atlas, ids[i], "Answer {i}."))
    }

    tab.reload()
    expect tab.texts(css(".waiting :is(h3, .post p)"))
      == ["Atlas, forecast 2", "A?", "Atlas, forecast 1", "C?"]
    expect tab.texts(css(".answered .post p")) == ["B?", "Answer 1.", "D?", "Answer 3."]

    tab.click("Atlas, forecast 3")
    expect tab.texts(css(".post p")) == ["B?", "Answer 1."]
    expect tab.texts(css(".flag")) == ["2 questions waiting"]
    expect tab.texts(css(".other-questions small"))
      == ["Forecast 2 · waiting", "Forecast 1 · waiting", "Forecast 1 · answered"]
    tab.click(css(".other-questions button", showing: "C?"))
    expect tab.texts(css(".post p")) == ["C?", "D?", "Answer 3."]
    expect tab.count(css("[aria-label='Forecast 1'] .unanswered")) == 1

    desk = ann.open_tab("/questions")
    expect desk.texts(css(".waiting .reply"))
      == ["Answer beside the chart", "Answer beside the chart"]
    desk.visit("/projects/{atlas}")
    expect desk.is_visible("Forecast 2 of 3")
  })
}

test "a half-typed question isn't moved to another forecast" with test_tabs {
  play(() => {
    (ann, eve, atlas) = atlas_scene()
    tab = eve.open_tab("/projects/{atlas}")
    tab.type("Ask about this forecast", "What was dropped?")
    if each(true, false) {
      tab.click("Forecast 1")
    } else {
      forecast(ann, atlas, "2027-06-01")
      wait(15s)
      tab.reload()
    }

    expect tab.is_visible("Forecast 3 of 4") or tab.value("Ask about this forecast") == ""
  })
}
