import tasks
import test_tabs { css }
import server/scenarios { TestClient, anonymous, wait }
import ./helpers/accounts { invited, invited_with_id, signed_in }
import ./helpers/reading { figures, line, row_of }
import ./helpers/steps { adding, date, forecast, forecasts_of, promised_weekly, started, week }
import ./history
import ./main { play }
import ./people
import ./questions

with scenarios

fn names_seen_by(person: TestClient) -> List<Text> {
  person.send(Server.projects.list()).projects.map(project => project.details.name)
}

test "an executive sees every project, a lead sees their own, and a visitor sees none" {
  play(() => {
    (ann, bo, eve) = (invited("ann"), invited("bo"), invited("eve", :executive))
    _ = (started(ann, "Atlas"), started(bo, "Beacon"))
    expect names_seen_by(eve) == ["Atlas", "Beacon"]
    expect names_seen_by(ann) == ["Atlas"]
    expect anonymous().send(Server.projects.list()) fails e and e.kind is :signed_out
  })
}

test "only an executive starts a project for someone else, who has to have an account" {
  play(() => {
    (admin, ann, (bo, bo_id)) = (signed_in("admin"), invited("ann"), invited_with_id("bo"))
    for_bo = Server.projects.start(Details { name: "Beacon" }, bo_id)
    expect ann.send(for_bo) fails e and e.kind is :forbidden
    _ = admin.send(for_bo)
    expect names_seen_by(bo) == ["Beacon"]

    admin.send(Server.people.set_disabled(bo_id, true))
    expect admin.send(
      Server.projects.start(Details { name: "Comet" }, each(bo_id, "nobody"))
    ) fails e and e.message.contains("no longer has an account")
  })
}

test "a new lead takes over the project and its questions, and the old one loses sight of it" {
  play(() => {
    (admin, ann, (bo, bo_id)) = (signed_in("admin"), invited("ann"), invited_with_id("bo"))
    atlas = started(ann, "Atlas")
    forecast(ann, atlas, "2027-04-30")
    question_id = admin.send(Server.questions.ask(atlas, 1, "Why?"))
    handing_over = Server.projects.hand_over(atlas, Seen.of(0), bo_id)
    expect ann.send(handing_over) fails e and e.message == "Only an executive can do that."
    admin.send(handing_over)

    expect names_seen_by(ann).is_empty()
    expect ann.send(adding(atlas, 1, "2027-05-01")) fails e and e.kind is :not_found
    expect ann.send(Server.questions.answer(atlas, question_id, "No.")) fails e
      and e.kind is :not_found
    bo.send(Server.questions.answer(atlas, question_id, "I'll find out."))
    forecast(bo, atlas, "2027-05-07")
    expect forecasts_of(bo, atlas).map(it => it.author) == ["ann", "bo"]

    admin.send(Server.projects.hand_over(atlas, Seen.of(1), invited_with_id("cy").1))
    expect admin.send(Server.history.of(atlas)).threads[0].answer?.author == "bo"
  })
}

test "a forecast that races a handover is saved just if its author was still the lead" {
  play(() => {
    (admin, ann, (_, bo_id)) = (signed_in("admin"), invited("ann"), invited_with_id("bo"))
    atlas = started(ann, "Atlas")
    simulate(only: [], () => {
      replies = tasks.map_index(2, i => if i == 0 {
        ann.post_call(adding(atlas, 0, "2027-04-30"))
      } else {
        admin.post_call(Server.projects.hand_over(atlas, Seen.of(0), bo_id))
      })

      expect replies[1].status() == 200
      expect (replies[0].status(), forecasts_of(admin, atlas).size) is (200, 1) | (404, 0)
    })
  })
}

test "a closed project takes no forecasts until an executive reopens it" {
  play(() => {
    (admin, ann) = (signed_in("admin"), invited("ann"))
    atlas = started(ann, "Atlas")
    expect admin.send(Server.projects.deliver(atlas, Seen.of(0))) fails e and e.kind is :forbidden
    expect ann.send(Server.projects.cancel(atlas, Seen.of(0))) fails e and e.kind is :forbidden
    ann.send(Server.projects.deliver(atlas, Seen.of(0)))
    expect admin.send(Server.projects.list()).projects[0].status == :delivered(date("2027-03-01"))

    expect forecast(ann, atlas, "2027-04-30") fails e
      and e.message == "This project has been closed."
    expect admin.send(Server.projects.cancel(atlas, Seen.of(1))) fails e and e.kind is :forbidden
    expect ann.send(Server.projects.reopen(atlas, Seen.of(1))) fails e and e.kind is :forbidden
    admin.send(Server.projects.reopen(atlas, Seen.of(1)))
    forecast(ann, atlas, "2027-04-30")

    // This was decided before the project was delivered and reopened.
    expect admin.send(Server.projects.cancel(atlas, Seen.of(0))) fails e
      and e.code == "changed_elsewhere"
  })
}

test "a rename doesn't undo someone else's" {
  play(() => {
    (admin, ann) = (signed_in("admin"), invited("ann"))
    (atlas, seen) = (started(ann, "Atlas"), Details { name: "Atlas" })
    _ = ann.send(Server.projects.describe(atlas, Edit.of(seen, Details { name: "Apollo" })))
    expect admin.send(Server.projects.describe(atlas, Edit.of(seen, Details {
      name: "Argo",
    }))) fails _

    expect names_seen_by(admin) == ["Apollo"]
  })
}

test "an invitation isn't withdrawn from someone who has been given a project" {
  play(() => {
    admin = signed_in("admin")
    admin.send(Server.people.invite("Bo", "bo@example.com", :lead))
    bo = admin.send(Server.people.list()).first_where(person => person.is_invited) else never
    _ = admin.send(Server.projects.start(Details { name: "Beacon" }, bo.id))
    expect admin.send(Server.people.withdraw(bo.id)) fails e
      and e.message.contains("new lead first")
  })
}

// ## Through the page

test "an executive starts a project on the page, and chooses its lead" with test_tabs {
  play(() => {
    (ann, ann_id) = invited_with_id("ann")
    tab = signed_in("admin").open_tab("/")
    expect tab.is_visible("No projects yet")
    tab.click("New project")
    tab.type("Name", "Atlas")
    tab.type("Lead", ann_id)
    tab.click("Start project")
    expect tab.texts(css("h1")) == ["Atlas"] and tab.is_visible("Led by ann")
    expect names_seen_by(ann) == ["Atlas"]
  })
}

test "a delivered project shows when it finished, and is no longer projected or chased"
    with test_tabs {
  play(() => {
    ann = invited("ann")
    tab = ann.open_tab("/projects/{promised_weekly(ann, "Atlas", ["2027-03-10", "2027-03-13"])}")
    wait(week)
    tab.click("Manage project")
    expect tab.texts(css("[role=menuitem]")) == ["Edit details", "Mark as delivered"]
    tab.click("Mark as delivered")
    tab.click("It's delivered")
    expect figures(tab)[6..] == ["Mar 15, 2027", "5 days later than first promised"]
    expect tab.texts(css(".landing")) == ["Mar 15, 2027"] and tab.count(css("polyline.trend")) == 0
    expect tab.is_visible(
      "It was first promised for Mar 10, 2027, and was delivered on Mar 15, 2027."
    )
    expect not tab.is_visible("Add forecast")

    // It runs from day -7 to 21 across, and from -2 to 25 up, and ends at (14, 14).
    expect line(tab, "promises") == "25.00,59.26 50.00,48.15 75.00,40.74"
    tab.close()

    wait(week)
    overview = ann.open_tab("/")
    expect overview.texts(css(".closed :is(h3, .badge, .figure)"))
      == ["Atlas", "Delivered", "Mar 15, 2027"]
    expect overview.count(css(".flag, .to-do")) == 0
  })
}

test "a project with no forecast has no figures, whether it's under way or closed" with test_tabs {
  play(() => {
    atlas = started(invited("ann", shown_as: "Ann"), "Atlas")
    eve = invited("eve", :executive)
    tab = eve.open_tab("/")
    expect tab.texts(css(".project-card :is(.badge, p, dd)"))
      == ["No forecast yet", "There are no forecasts to draw."]
    tab.click("Table")
    expect row_of(tab, "Atlas")
      == ["Atlas", "Ann", "No forecast yet", "None", "Not known", "None", "None"]

    eve.send(Server.projects.cancel(atlas, Seen.of(0)))
    tab.visit("/projects/{atlas}")
    expect tab.texts(css("hgroup .badge")) == ["Canceled"]
    expect tab.is_visible("It closed with no forecasts") and figures(tab) == []
    tab.visit("/")
    expect tab.texts(css(".closed :is(h2, h3)")) == ["Closed", "Atlas"]
    expect tab.count(css(".project-card")) == 1
  })
}

test "an executive renames a project, hands it over, cancels it and reopens it" with test_tabs {
  play(() => {
    (ann, (_, bo_id)) = (invited("ann"), invited_with_id("bo"))
    atlas = promised_weekly(ann, "Atlas", ["2027-04-30", "2027-05-01"])
    tab = signed_in("admin").open_tab("/projects/{atlas}")
    tab.click("Manage project")
    expect tab.texts(css("[role=menuitem]"))
      == ["Edit details", "Change the lead", "Cancel the project"]
    tab.click("Edit details")
    tab.type("Name", "Apollo")
    tab.type("What will be delivered?", "Maps")
    tab.click("Save")

    tab.click("Manage project")
    tab.click("Change the lead")
    tab.type("New lead", bo_id)
    tab.click("Hand over")
    expect tab.texts(css("h1, hgroup p")) == ["Apollo", "Maps · Led by bo"]

    tab.click("Manage project")
    tab.click("Cancel the project")
    tab.click("Cancel it")
    expect tab.texts(css("hgroup .badge")) == ["Canceled"] and tab.count(css(".landing")) == 0
    expect figures(tab)[6..] == ["Mar 8, 2027", "No projected finish"]
    expect tab.is_visible("It was canceled on Mar 8, 2027, when it was promised for May 1, 2027.")

    tab.click("Manage project")
    tab.click("Reopen the project")
    expect tab.texts(css("hgroup .badge")) == ["Slipping"]
  })
}

test "a lead whose project is handed over while they type can't record the forecast"
    with test_tabs {
  play(() => {
    (admin, ann, (_, bo_id)) = (signed_in("admin"), invited("ann"), invited_with_id("bo"))
    atlas = started(ann, "Atlas")
    tab = ann.open_tab("/projects/{atlas}?forecasting=true")
    tab.type("Expected finish", "2027-04-30")
    tab.set_network(:late_request(2s))
    tab.click("Record forecast")
    admin.send(Server.projects.hand_over(atlas, Seen.of(0), bo_id))
    wait(15s)
    expect tab.has_text(css("body"), "That project isn't one of yours.")
    expect forecasts_of(admin, atlas).is_empty()
  })
}
