// How many forecasts, renames and new projects there can be in a day.
import calls { Edit, Seen }
import server/scenarios { wait }
import ./account { joined }
import ./forecasts { entries_of, forecast }
import ./main { play }
import ./people { invited }
import ./projects { Details, started }
import ./record { rename }

with scenarios

const no_more_forecasts = "A project takes at most 10 forecasts in a day. Try again tomorrow."
const no_more_renames = "A project can be renamed at most 10 times in a day. Try again tomorrow."
const no_more_projects = "You can start at most 20 projects in a day. Try again tomorrow."

test "a project takes ten forecasts in a day, whoever leads it" {
  play(() => {
    (ann, (bo, bo_id), (eve, _)) = (joined("ann"), invited("bo"), invited("eve", :executive))
    (atlas, beacon) = (started(ann, "Atlas"), started(ann, "Beacon"))
    for _ in 0..10 { forecast(ann, atlas, "2027-04-10") }
    expect forecast(ann, atlas, "2027-04-10") fails e and e.message == no_more_forecasts
    eve.send(Server.projects.hand_over(atlas, Seen.of(0), bo_id))
    expect forecast(bo, atlas, "2027-04-10") fails e and e.message == no_more_forecasts
    forecast(ann, beacon, "2027-04-10")

    wait(24h)
    forecast(bo, atlas, "2027-04-10")
    expect entries_of(bo, atlas).size == 11
  })
}

test "a project takes ten renames in a day, whoever makes them, and then still a new description" {
  play(() => {
    (ann, (eve, _)) = (joined("ann"), invited("eve", :executive))
    (atlas, beacon) = (started(ann, "Atlas 0"), started(ann, "Beacon"))
    for i in 0..10 {
      rename(if i % 2 == 0 { copy ann } else { copy eve }, atlas, "Atlas {i}", "Atlas {i + 1}")
    }

    for person in [copy ann, eve] {
      expect rename(person, atlas, "Atlas 10", "Apollo") fails e and e.message == no_more_renames
    }

    (plain, described) =
      (Details { name: "Atlas 10" }, Details { name: "Atlas 10", description: "Maps" })
    _ = ann.send(Server.projects.describe(atlas, Edit.of(plain, described)))
    rename(ann, beacon, "Beacon", "Comet")

    wait(24h)
    _ = ann.send(Server.projects.describe(atlas, Edit.of(described, Details { name: "Apollo" })))
  })
}

test "a lead starts twenty projects in a day, and an executive any number" {
  play(() => {
    (ann, (eve, _)) = (joined("ann"), invited("eve", :executive))
    for i in 0..20 { _ = (started(ann, "Atlas {i}"), started(eve, "Ember {i}")) }
    expect started(ann, "Beacon") fails e and e.message == no_more_projects
    _ = started(eve, "Flint")

    wait(24h)
    _ = started(ann, "Beacon")
  })
}
