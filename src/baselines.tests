// Asking for a new baseline, and deciding on it.
import calls { ExportCall, Seen }
import tasks
import test_tabs
import server/scenarios { move_clock }
import ./helpers/accounts { invited, invited_with_id, signed_in }
import ./helpers/reading { record_on_screen }
import ./helpers/steps {
  agree_on, asking, atlas_promising, forecast, more_scope, promise, rename, started,
}
import ./history
import ./main { play }
import ./people
import ./projects

with scenarios

fn baselines_of(id: Str) -> List<Int> {
  signed_in("admin").send(Server.history.of(id)).project.baselines
}

fn waiting_for(id: Str) -> Int? {
  signed_in("admin").send(Server.history.of(id)).project.request?.forecast_number
}

test "only the lead can ask, for one forecast at a time" {
  play(() => {
    atlas = atlas_promising(more_scope)
    (ann, eve) = (signed_in("ann"), signed_in("eve"))
    expect eve.send(asking(atlas, 2)) fails e
      and e.message == "Only this project's lead can ask for a new baseline."
    expect ann.send(asking(atlas, each(0, 4))) fails e
      and e.message == "This project has no such forecast."
    expect waiting_for(atlas) is none

    _ = ann.send(asking(atlas, 2))
    expect ann.send(asking(atlas, 3)) fails e and e.message.contains("already waiting")
    expect waiting_for(atlas) == 2
  })
}

test "the server refuses a blank reason, even if the page is bypassed" {
  play(() => {
    (atlas, reason) = (atlas_promising(more_scope), each("", " \u{a0}", "Why."))
    (ann, eve) = (signed_in("ann"), signed_in("eve"))
    common: Text = "\"project_id\":\"{atlas}\",\"reason\":\"{reason}\""
    asked = ann.post("/_calls/baselines/request", "\{{common},\"forecast_number\":2}")
    expect (asked.status() == 200) == (reason == "Why.")
    if waiting_for(atlas) is none { _ = ann.send(asking(atlas, 2)) }
    _ = eve.post("/_calls/baselines/decline", "\{{common},\"entry\":2}")
    expect (waiting_for(atlas) is none) == (reason == "Why.")
  })
}

test "no forecast from the first day comes after the baseline" {
  play(() => {
    ann = invited("ann")
    atlas = started(ann, "Atlas")
    promise(atlas, [
      ("2027-03-01", "2027-06-30"), ("2027-03-01", "2027-07-30"), ("2027-03-02", "2027-07-30"),
    ])
    expect ann.send(asking(atlas, each(1, 2))) fails e and e.message.contains("comes after")
    _ = ann.send(asking(atlas, 3))
  })
}

test "a request changes no figure, and outlasts forecasts, renames and a handover to the same lead" {
  play(() => {
    atlas = atlas_promising(more_scope)
    (ann, eve) = (signed_in("ann"), signed_in("eve"))
    pace = ann.send(Server.history.of(atlas)).project.pace
    _ = ann.send(asking(atlas, 3))
    expect ann.send(Server.history.of(atlas)).project.pace == pace

    forecast(ann, atlas, "2027-08-20")
    rename(ann, atlas, "Atlas", "Apollo")
    ann_id = eve.send(Server.people.list()).first_where(it => it.name == "ann")?.id else never
    eve.send(Server.projects.hand_over(atlas, Seen.of(0), ann_id))
    expect waiting_for(atlas) == 3
  })
}

test "a request lapses for good when its project is delivered, and the record says so"
    with test_tabs {
  play(() => {
    atlas = atlas_promising(more_scope)
    (ann, eve) = (signed_in("ann"), signed_in("eve"))
    _ = ann.send(asking(atlas, 2))
    ann.send(Server.projects.deliver(atlas, Seen.of(0)))
    expect ann.send(asking(atlas, 2)) fails e and e.message == "This project has been closed."
    eve.send(Server.projects.reopen(atlas, Seen.of(1)))
    expect waiting_for(atlas) is none
    expect record_on_screen(eve, atlas)[1..4] == [
      "The request for forecast 2 (Aug 4, 2027) lapsed | May 10, 2027 | ann | After forecast 3",
      "Marked as delivered | May 10, 2027 | ann | After forecast 3",
      "Asked for forecast 2 (Aug 4, 2027) to be the baseline: “We added exports.” | May 10, 2027 | ann | After forecast 3",
    ]
  })
}

fn deciding(id: Str, entry: Int) -> List<ExportCall<()>> {
  [Server.baselines.agree(id, entry), Server.baselines.decline(id, entry, "Not yet.")]
}

test "nobody decides on their own project, even if they're an executive" {
  play(() => {
    eve = invited("eve", each(:lead, :executive))
    ember = started(eve, "Ember")
    promise(ember, [("2027-03-01", "2027-06-30"), ("2027-03-08", "2027-07-01")], lead: "eve")
    entry = eve.send(asking(ember, 2))
    for call in deciding(ember, entry) {
      expect eve.send(call) fails e
        and e.message == "Only an executive who doesn't lead this project can decide that."
    }

    signed_in("admin").send(Server.baselines.agree(ember, entry))
    expect baselines_of(ember) == [2] and waiting_for(ember) is none
  })
}

test "another lead's request or decision is refused just as for a project that doesn't exist" {
  play(() => {
    atlas = atlas_promising(more_scope)
    (bo, entry) = (invited("bo"), signed_in("ann").send(asking(atlas, 2)))
    replies = [atlas, "nothing"].map(id => {
      [bo.post_call(asking(id, 2))] + deciding(id, entry).map(call => bo.post_call(call))
    })

    expect replies[0].map(it => it.status()) == [404, 404, 404]
    expect replies[0].map(it => it.body) == replies[1].map(it => it.body)
  })
}

test "a decision is for one request, and not for another that's just like it" with test_tabs {
  play(() => {
    atlas = atlas_promising(more_scope)
    (ann, eve, ada) = (signed_in("ann"), signed_in("eve"), signed_in("admin"))
    first = ann.send(asking(atlas, 2))
    eve.send(Server.baselines.decline(atlas, first, "Not yet."))
    second = ann.send(asking(atlas, 2))
    for call in deciding(atlas, first) {
      expect ada.send(call) fails e and e.message.contains("no longer waiting")
    }

    expect baselines_of(atlas) == []
    ada.send(Server.baselines.agree(atlas, second))
    for call in deciding(atlas, second) {
      expect eve.send(call) fails e and e.message.contains("no longer waiting")
    }

    asked = "Asked for forecast 2 (Aug 4, 2027) to be the baseline: “We added exports.” | May 10, 2027 | ann | After forecast 3"
    expect record_on_screen(ann, atlas)[..4] == [
      "Agreed to forecast 2 (Aug 4, 2027) as the baseline | May 10, 2027 | Ada | After forecast 3",
      asked,
      "Declined forecast 2 (Aug 4, 2027) as the baseline: “Not yet.” | May 10, 2027 | eve | After forecast 3",
      asked,
    ]
  })
}

test "a baseline outlasts a handover and a reopening, and a request doesn't" with test_tabs {
  play(() => {
    atlas = atlas_promising(more_scope)
    agree_on(atlas, 2)
    (eve, (bo, bo_id)) = (signed_in("eve"), invited_with_id("bo"))
    anns = signed_in("ann").send(asking(atlas, 3))
    eve.send(Server.projects.hand_over(atlas, Seen.of(0), bo_id))
    expect record_on_screen(bo, atlas)[..2] == [
      "The request for forecast 3 (Aug 4, 2027) lapsed | May 10, 2027 | eve | After forecast 3",
      "Handed over from ann to bo | May 10, 2027 | eve | After forecast 3",
    ]

    for name in ["ann", "bo", "eve", "admin"] {
      expect signed_in(name).send(Server.baselines.agree(atlas, anns)) fails _
    }

    expect baselines_of(atlas) == [2]
    bos = bo.send(asking(atlas, 3))
    eve.send(Server.projects.cancel(atlas, Seen.of(1)))
    expect bo.send(asking(atlas, 3)) fails e and e.message == "This project has been closed."
    eve.send(Server.projects.reopen(atlas, Seen.of(2)))
    expect eve.send(Server.baselines.agree(atlas, bos)) fails e
      and e.message.contains("no longer waiting")
    expect waiting_for(atlas) is none and baselines_of(atlas) == [2]
    _ = bo.send(asking(atlas, 3))
  })
}

test "a request and its decision go last in the record, even if the server's date has gone back" {
  play(() => {
    atlas = atlas_promising(more_scope)
    (ann, eve) = (signed_in("ann"), signed_in("eve"))
    entry = ann.send(asking(atlas, 2))
    move_clock(-24h)
    eve.send(Server.baselines.agree(atlas, entry))
    _ = ann.send(asking(atlas, 3))
    expect ann.send(Server.history.of(atlas)).record.map(it => "{it.made_on}")
      == ["2027-03-01", "2027-05-10", "2027-05-09", "2027-05-09"]
  })
}

test "of an agreement, a refusal and a delivery that come at once, just one ends the request" {
  play(() => {
    (ann, eve, ada) = (invited("ann"), invited("eve", :executive), signed_in("admin"))
    atlas = started(ann, "Atlas")
    promise(atlas, [("2027-03-01", "2027-06-30"), ("2027-03-02", "2027-08-04")])
    entry = ann.send(asking(atlas, 2))
    simulate(only: [], () => {
      accepted = tasks.map_index(3, i => match i {
        0 => eve.post_call(Server.baselines.agree(atlas, entry)).status() == 200
        1 => ada.post_call(Server.baselines.decline(atlas, entry, "No.")).status() == 200
        else => ann.post_call(Server.projects.deliver(atlas, Seen.of(0))).status() == 200
      })

      shown = ada.send(Server.history.of(atlas))
      expect shown.project.baselines.size == if accepted[0] { 1 } else { 0 }
      expect shown.record[2..].map(it => it.change)
        == match (accepted[0], accepted[1], accepted[2]) {
          (true, false, true) => [:baseline_agreed(2), :delivered]
          (false, true, true) => [:baseline_declined(2, "No."), :delivered]
          (false, false, true) => [:delivered, :request_lapsed(2)]
          else => panic("the delivery and at most one decision are accepted")
        }
    })
  })
}
