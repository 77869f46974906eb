// What becomes of data that earlier releases saved. older_data/ has a journal that each of two
// wrote in a scene.
import calls { Seen }
import test_tabs { css }
import server/scenarios { kill, main_host, start, wait, write_file }
import ./helpers/accounts { invited, signed_in }
import ./helpers/reading { everywhere, record_on_screen, shown_on }
import ./helpers/steps { agree_on, forecast, forecasts_of, wait_until }
import ./main { play }
import ./people
import ./projects

with scenarios

fn play_on(files: [(Str, [u8])], last_day: Str, scene: fn()) {
  play(() => {
    kill()
    main_host().edit_disk(disk => disk.files.retain((name, _) => not name.starts_with("data/")))
    for (name, bytes) in files { write_file("data/{name}", bytes) }
    wait_until(last_day)
    wait(1h)  // so that the clock is past all that the journal has
    start([])
    scene()
  })
}

// The release before records, daily limits and the rule on names wrote this, up to April 5, 2027:
// - Ann's Atlas, which she delivered that day.
// - Her Beacon, which has twelve forecasts from that day.
// - A waiting invitation for twin@example.com, who is also called "ann".
const before_records = embed "older_data/before_records/"

test "names that are already shared stay, but no invitation is sent under one" {
  play_on(before_records, "2027-04-05", () => {
    admin = signed_in("admin")
    admin.send(Server.people.invite("Bo", "bo@example.com", :lead))
    expect admin.send(Server.people.invite("ann", "twin@example.com", :lead)) fails e
      and e.message.contains("already has that name")
    expect admin.send(Server.people.list()).map(it => it.name) == ["Ada", "ann", "ann", "Bo"]
  })
}

test "an older project has no entries for its past, but a reopening gives its delivery's day"
    with test_tabs {
  play_on(before_records, "2027-04-05", () => {
    eve = invited("eve", :executive)
    atlas = copy eve.send(Server.projects.list()).projects[0].id
    expect record_on_screen(eve, atlas) == []

    wait_until("2027-04-07")
    eve.send(Server.projects.reopen(atlas, Seen.of(1)))
    expect record_on_screen(eve, atlas)
      == ["Reopened, after being delivered on Apr 5, 2027 | Apr 7, 2027 | eve | After forecast 1"]
    expect eve.open_tab("/projects/{atlas}").texts(css(".record p"))
      == ["It began before this record was kept, so only later changes are listed."]
  })
}

test "a project that's already over the day's limit keeps its forecasts, and takes more the next day" {
  play_on(before_records, "2027-04-05", () => {
    ann = signed_in("ann")
    beacon = copy ann.send(Server.projects.list()).projects[1].id
    expect forecast(ann, beacon, "2027-06-01") fails e and e.message.contains("at most 10")
    wait_until("2027-04-06")
    forecast(ann, beacon, "2027-06-01")
    expect forecasts_of(ann, beacon).size == 13
  })
}

// The release before baselines wrote this. Ann promised April 10, 2036 for Atlas on March 1, 2027,
// corrected the year the next day, and promised April 12 on March 9.
const before_baselines = embed "older_data/before_baselines/"

test "a project from before baselines opens with the same figures, and can be given one"
    with test_tabs {
  play_on(before_baselines, "2027-03-09", () => {
    project = copy signed_in("ann").send(Server.projects.list()).projects[0]
    expect project.baselines == [] and project.request is none
    expect record_on_screen(signed_in("ann"), project.id)
      == ["Started, led by ann | Mar 1, 2027 | ann | Before any forecast"]

    // It has gained 3,286 days in 8.
    expect shown_on("2027-03-09", project.id)
      == everywhere(["Gaining", "−2,875.3 days", "Mar 10, 2027"], ["Holding or gaining: 1"])

    _ = invited("eve", :executive)
    agree_on(project.id, 2)
    kill()
    start([])
    expect shown_on("2027-03-09", project.id)
      == everywhere(["Slipping", "+2.0 days", "Apr 26, 2027"], ["Slipping: 1"])
  })
}
