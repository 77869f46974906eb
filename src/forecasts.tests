import calls
import tasks
import server/scenarios { anonymous, kill, start, wait }
import ./helpers/accounts { invited, signed_in }
import ./helpers/steps { adding, date, forecast, forecasts_of, started, week }
import ./history
import ./main { play }

with scenarios

test "each forecast is dated by the server, and the pace is worked out from them" {
  play(() => {
    ann = invited("ann")
    atlas = started(ann, "Atlas")
    forecast(ann, atlas, "2027-04-30", "")
    wait(week)
    forecast(ann, atlas, "2027-05-10", "The vendor is late.")
    wait(week)
    forecast(ann, atlas, "2027-05-07", "We dropped exports.")

    shown = signed_in("admin").send(Server.history.of(atlas))
    expect shown.forecasts.map(it => "{it.made_on}") == ["2027-03-01", "2027-03-08", "2027-03-15"]
    expect shown.forecasts.map(it => it.days_moved) == [none, some(10), some(-3)]

    // It has lost 7 days in 14, so the 53 that are left take 106.
    expect shown.project.pace?.outlook == some(:finishing(date("2027-06-29")))
  })
}

test "going quiet doesn't improve the pace" {
  play(() => {
    ann = invited("ann")
    atlas = started(ann, "Atlas")
    forecast(ann, atlas, "2027-04-30")
    wait(week)
    forecast(ann, atlas, "2027-05-07")
    wait(week * 3)
    expect ann.send(Server.history.of(atlas)).project.pace?.outlook == some(:no_closer)
  })
}

test "nobody but the lead can add a forecast, and another lead can't tell the project is there" {
  play(() => {
    (ann, bo, eve) = (invited("ann"), invited("bo"), invited("eve", :executive))
    atlas = started(ann, "Atlas")
    call = adding(atlas, 0, "2027-04-30")
    for executive in [eve, signed_in("admin")] {
      expect executive.send(call) fails e
        and e.message == "Only this project's lead can add its forecasts."
      expect not executive.send(Server.history.of(atlas)).allowed.has(:forecast)
    }

    expect bo.send(call) fails e and e.kind is :not_found
    expect bo.send(Server.history.of(atlas)) fails e and e.kind is :not_found
    expect anonymous().send(call) fails e and e.kind is :signed_out
    expect forecasts_of(ann, atlas).is_empty()
  })
}

test "a finish can be today, but not yesterday or ten years away" {
  play(() => {
    ann = invited("ann")
    atlas = started(ann, "Atlas")
    expect forecast(ann, atlas, "2027-02-28") fails e and e.message.contains("already passed")
    expect forecast(ann, atlas, "2037-03-01") fails e and e.message.contains("Check the year")
    forecast(ann, atlas, "2027-03-01")
    forecast(ann, atlas, "2037-02-28")
  })
}

test "only a date that has moved needs a reason" {
  play(() => {
    ann = invited("ann")
    atlas = started(ann, "Atlas")
    forecast(ann, atlas, "2027-04-30", "")
    forecast(ann, atlas, "2027-04-30", "")
    expect forecast(ann, atlas, each("2027-04-29", "2027-05-01"), " ") fails e
      and e.message == "The date has moved, so say why in a sentence."
  })
}

test "of three forecasts that are sent at once from the same screen, one is saved" {
  play(() => {
    ann = invited("ann")
    atlas = started(ann, "Atlas")
    simulate(only: [], () => {
      replies = tasks.map_index(3, i => ann.post_call(adding(atlas, 0, "2027-05-1{i}")))
      expect replies.count(reply => reply.status() == 200) == 1
      expect forecasts_of(ann, atlas).size == 1
    })
  })
}

test "a forecast is saved once, even if the server crashes or its disk fails" {
  play(() => {
    ann = invited("ann")
    atlas = started(ann, "Atlas")
    same_call = ann.with_header("idempotency-key", "first-forecast")
    _ = simulate(() => same_call.post_call(adding(atlas, 0, "2027-04-30")))
    expect same_call.send(adding(atlas, 0, "2027-04-30")) == 1
    kill()
    start([])
    expect forecasts_of(ann, atlas).map(it => it.finish) == [date("2027-04-30")]
  })
}

test "a forecast is refused if the server's date has gone back since the last one" {
  made_on = date("2027-03-08")
  previous = Forecast {
    finish: made_on,
    reason: "",
    author_id: "ann",
    made_at: made_on.start_of_day(),
    made_on,
  }

  check_follows(previous, previous)
  expect check_follows(Forecast { ..previous, made_on: date("2027-03-07") }, previous) fails e
    and e.message.contains("would be backdated")
}
