// How many forecasts, renames and new projects there can be in a day.
import calls { Edit, ExportCall, Seen }
import tasks
import test_tabs { css }
import server/scenarios { TestClient, kill, start, wait }
import ./helpers/accounts { invited, invited_with_id, signed_in }
import ./helpers/steps { adding, forecast, forecasts_of, rename, started }
import ./history
import ./main { play, play_in }
import ./projects { Details }
import ./state { ProjectName }

with scenarios

const no_more_forecasts = "A project takes at most 10 forecasts in a day. Try again tomorrow."
const no_more_renames = "A project can be renamed at most 10 times in a day. Try again tomorrow."
const no_more_projects = "You can start at most 20 projects in a day. Try again tomorrow."

test "a project takes ten forecasts in a day, whoever leads it" {
  play(() => {
    (ann, (bo, bo_id), eve) = (invited("ann"), invited_with_id("bo"), invited("eve", :executive))
    (atlas, beacon) = (started(ann, "Atlas"), started(ann, "Beacon"))
    for _ in 0..10 { forecast(ann, atlas, "2027-04-10") }
    expect forecast(ann, atlas, "2027-04-10") fails e and e.message == no_more_forecasts
    eve.send(Server.projects.hand_over(atlas, Seen.of(0), bo_id))
    expect forecast(bo, atlas, "2027-04-10") fails e and e.message == no_more_forecasts
    forecast(ann, beacon, "2027-04-10")

    wait(24h)
    forecast(bo, atlas, "2027-04-10")
    expect forecasts_of(bo, atlas).size == 11
  })
}

test "a project takes ten renames in a day, whoever makes them, and then still a new description" {
  play(() => {
    (ann, eve) = (invited("ann"), invited("eve", :executive))
    (atlas, beacon) = (started(ann, "Atlas 0"), started(ann, "Beacon"))
    for i in 0..10 {
      rename(if i % 2 == 0 { copy ann } else { copy eve }, atlas, "Atlas {i}", "Atlas {i + 1}")
    }

    for person in [copy ann, eve] {
      expect rename(person, atlas, "Atlas 10", "Apollo") fails e and e.message == no_more_renames
    }

    (plain, described) =
      (Details { name: "Atlas 10" }, Details { name: "Atlas 10", description: "Maps" })
    _ = ann.send(Server.projects.describe(atlas, Edit.of(plain, described)))
    rename(ann, beacon, "Beacon", "Comet")

    wait(24h)
    _ = ann.send(Server.projects.describe(atlas, Edit.of(described, Details { name: "Apollo" })))
  })
}

test "a lead starts twenty projects in a day, and an executive any number" {
  play(() => {
    (ann, eve) = (invited("ann"), invited("eve", :executive))
    for i in 0..20 { _ = (started(ann, "Atlas {i}"), started(eve, "Ember {i}")) }
    expect started(ann, "Beacon") fails e and e.message == no_more_projects
    _ = started(eve, "Flint")

    wait(24h)
    _ = started(ann, "Beacon")
  })
}

// Brings a lead to within `left` of each limit. Returns a project that's then called "Atlas".
fn nearly_spent(lead: TestClient, left: Int) -> Text {
  for _ in 0..19 - left { _ = started(lead, "Beacon") }
  names: List<ProjectName> = ["Atlas", "Apollo"]
  atlas = started(lead, names[left % 2])
  for i in left..10 {
    forecast(lead, atlas, "2027-04-10")
    rename(lead, atlas, names[i % 2], names[(i + 1) % 2])
  }

  atlas
}

fn renaming(id: Str, name: ProjectName) -> ExportCall<Details> {
  Server.projects.describe(id, Edit.of(Details { name: "Atlas" }, Details { name }))
}

type Outcome = accepted | over_limit | stale

// Tries a forecast, a rename and a new project.
fn one_of_each(lead: TestClient, id: Str) -> List<Outcome> {
  replies = [
    lead.post_call(adding(id, forecasts_of(lead, id).size, "2027-04-10")),
    lead.post_call(renaming(id, "Argo")),
    lead.post_call(Server.projects.start(Details { name: "Comet" }, none)),
  ]

  replies.map(reply => {
    if reply.status() == 200 { return Outcome.accepted }
    if reply.contains("at most") { return Outcome.over_limit }
    expect reply.contains("changed_elsewhere")
    Outcome.stale
  })
}

test "a refused request doesn't count, and nor does a change to the same name" {
  play(() => {
    ann = invited("ann")
    atlas = nearly_spent(ann, 1)
    expect forecast(ann, atlas, "2027-02-28") fails e and e.message.contains("already passed")
    expect rename(ann, atlas, "Apollo", "Argo") fails e and e.code == "changed_elsewhere"
    expect ann.send(Server.projects.start(Details { name: "Comet" }, "nobody")) fails e
      and e.kind is :forbidden
    rename(ann, atlas, "Atlas", "Atlas")
    expect one_of_each(ann, atlas) == [:accepted, :accepted, :accepted]
  })
}

test "the limits last through a restart, until the server's midnight" {
  play_in("America/Los_Angeles", () => {
    ann = invited("ann")
    atlas = nearly_spent(ann, 0)
    kill()
    start([])
    wait(22h + 50m)  // It's now March 2 in UTC, and ten to midnight on March 1 in Los Angeles.
    expect one_of_each(ann, atlas) == [:over_limit, :over_limit, :over_limit]
    wait(11m)
    expect one_of_each(ann, atlas) == [:accepted, :accepted, :accepted]
  })
}

test "a limit tells a lead nothing of another's project" {
  play(() => {
    (admin, ann, (bo, bo_id)) = (signed_in("admin"), invited("ann"), invited_with_id("bo"))
    atlas = nearly_spent(ann, 0)
    expect bo.send(adding(atlas, 10, "2027-04-10")) fails e and e.kind is :not_found
    expect bo.send(renaming(atlas, "Argo")) fails e and e.kind is :not_found

    // What he's given isn't counted as his, and what she started is still counted as hers.
    admin.send(Server.projects.hand_over(atlas, Seen.of(0), bo_id))
    _ = admin.send(Server.projects.start(Details { name: "Comet" }, bo_id))
    expect started(ann, "Delta") fails e and e.message == no_more_projects
    for _ in 0..20 { _ = started(bo, "Delta") }
  })
}

test "of three requests that are sent at once with room for one, one is accepted" {
  play(() => {
    ann = invited("ann")
    atlas = nearly_spent(ann, 1)
    simulate(only: [], () => {
      outcomes = tasks.map_index(3, _ => one_of_each(ann, atlas))

      // A rename that loses is of a name that has gone.
      for i, loser in [Outcome.over_limit, :stale, :over_limit] {
        expect outcomes.map(it => it[i]).sorted_by(it => Int(it)) == [:accepted, loser, loser]
      }

      shown = ann.send(Server.history.of(atlas))
      expect shown.forecasts.size == 10 and shown.record.size == 11
    })
  })
}

test "each form gives its limit, and keeps what was typed" with test_tabs {
  play(() => {
    ann = invited("ann")
    tab = ann.open_tab("/projects/{nearly_spent(ann, 0)}?forecasting=true")
    tab.type("Expected finish", "2027-05-01")
    tab.type("Why has it moved?", "Flu.")
    tab.click("Record forecast")
    expect tab.has_text(css("dialog"), no_more_forecasts)
    expect tab.value("Expected finish") == "2027-05-01" and tab.value("Why has it moved?") == "Flu."
    tab.click("Cancel")

    tab.click("Manage project")
    tab.click("Edit details")
    tab.type("Name", "Argo")
    tab.type("What will be delivered?", "Maps")
    tab.click("Save")
    expect tab.has_text(css("dialog"), no_more_renames)
    expect tab.value("Name") == "Argo" and tab.value("What will be delivered?") == "Maps"
    tab.type("Name", "Atlas")
    tab.click("Save")
    expect tab.texts(css("h1, hgroup p")) == ["Atlas", "Maps · Led by ann"]

    tab.click("Projects")
    tab.click("New project")
    tab.type("Name", "Comet")
    tab.click("Start project")
    expect tab.has_text(css("dialog"), no_more_projects) and tab.value("Name") == "Comet"
  })
}
