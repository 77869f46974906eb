// Asking for a new baseline. Scenes start on Monday, March 1, 2027.
import calls { ExportCall, Seen }
import test_tabs
import server/scenarios { TestClient }
import ./account { joined, signed_in }
import ./forecasts { forecast }
import ./history
import ./main { play }
import ./passed_dates { wait_until }
import ./people { invited }
import ./projects { started }
import ./record { record_on_screen, rename }

with scenarios

// The lead makes each of these forecasts, which are the day and the finish that's promised.
pub fn promise(id: Str, forecasts: [(Str, Str)], lead: Str = "ann") {
  for (day, finish) in forecasts {
    wait_until(day)
    forecast(signed_in(lead), id, finish)
  }
}

// Ann's Atlas gains five weeks of scope in forecast 2, and then holds. This ends on May 10.
pub fn atlas_with_more_scope() -> Text {
  atlas = started(joined("ann"), "Atlas")
  _ = invited("eve", :executive)
  promise(atlas, [
    ("2027-03-01", "2027-06-30"), ("2027-04-12", "2027-08-04"), ("2027-05-10", "2027-08-04"),
  ])
  atlas
}

pub fn asking(id: Str, forecast_number: Int) -> ExportCall<Int> {
  Server.baselines.request(id, forecast_number, "We added exports.")
}

fn waiting_for(id: Str) -> Int? {
  signed_in("admin").send(Server.history.of(id)).project.request?.forecast_number
}

test "only the lead can ask, for one forecast at a time" {
  play(() => {
    atlas = atlas_with_more_scope()
    (ann, eve) = (signed_in("ann"), signed_in("eve"))
    expect eve.send(asking(atlas, 2)) fails e
      and e.message == "Only this project's lead can ask for a new baseline."
    expect ann.send(asking(atlas, each(0, 4))) fails e
      and e.message == "This project has no such forecast."
    expect waiting_for(atlas) is none

    _ = ann.send(asking(atlas, 2))
    expect ann.send(asking(atlas, 3)) fails e and e.message.contains("already waiting")
    expect waiting_for(atlas) == 2
  })
}

test "no forecast from the first day comes after the baseline" {
  play(() => {
    ann = joined("ann")
    atlas = started(ann, "Atlas")
    promise(atlas, [
      ("2027-03-01", "2027-06-30"), ("2027-03-01", "2027-07-30"), ("2027-03-02", "2027-07-30"),
    ])
    expect ann.send(asking(atlas, each(1, 2))) fails e and e.message.contains("comes after")
    _ = ann.send(asking(atlas, 3))
  })
}

test "a request changes no figure, and outlasts forecasts, renames and a handover to the same lead" {
  play(() => {
    atlas = atlas_with_more_scope()
    (ann, eve) = (signed_in("ann"), signed_in("eve"))
    pace = ann.send(Server.history.of(atlas)).project.pace
    _ = ann.send(asking(atlas, 3))
    expect ann.send(Server.history.of(atlas)).project.pace == pace

    forecast(ann, atlas, "2027-08-20")
    rename(ann, atlas, "Atlas", "Apollo")
    ann_id = eve.send(Server.people.list()).first_where(it => it.name == "ann")?.id else never
    eve.send(Server.projects.hand_over(atlas, Seen.of(0), ann_id))
    expect waiting_for(atlas) == 3
  })
}

test "a request lapses for good when its project is delivered, and the record says so"
    with test_tabs {
  play(() => {
    atlas = atlas_with_more_scope()
    (ann, eve) = (signed_in("ann"), signed_in("eve"))
    _ = ann.send(asking(atlas, 2))
    ann.send(Server.projects.deliver(atlas, Seen.of(0)))
    expect ann.send(asking(atlas, 2)) fails e and e.message == "This project has been closed."
    eve.send(Server.projects.reopen(atlas, Seen.of(1)))
    expect waiting_for(atlas) is none
    expect record_on_screen(eve, atlas)[1..4] == [
      "The request for forecast 2 (Aug 4, 2027) lapsed | May 10, 2027 | ann | After forecast 3",
      "Marked as delivered | May 10, 2027 | ann | After forecast 3",
      "Asked for forecast 2 (Aug 4, 2027) to be the baseline: “We added exports.” | May 10, 2027 | ann | After forecast 3",
    ]
  })
}
