// The recent pace and the finish that it leads to, against figures that were worked out by hand.
import calls { Seen }
import test_tabs { css }
import server/scenarios { becomes_true }
import ./helpers/accounts { invited, signed_in }
import ./helpers/reading { column, everywhere, no_closer_at, overdue, shown_on }
import ./helpers/steps { agree_on, atlas_promising, more_scope, promise, started, wait_until }
import ./main { play }
import ./projects

with scenarios, test_tabs

// Forecasts on March 1, May 3 and May 31, so that the recent pace is from the second.
fn to_may_31(first: Str, second: Str, third: Str) -> [(Str, Str); 3] {
  [("2027-03-01", first), ("2027-05-03", second), ("2027-05-31", third)]
}

// `slip` is as in "+3.5 days since May 3".
data Recent { slip: Text, finish: Text, is_amber: Bool = false }

// What Eve is shown of the only project's recent pace. This fails unless it's the same everywhere.
fn recent_on(day: Str, id: Str) -> Recent? {
  wait_until(day)
  tab = signed_in("eve").open_tab("/")
  on_card = tab.texts(css(".project-card .recent dd"))
  is_amber = tab.count(css(".project-card .recent.tone-warning")) == 1
  expect tab.count(css(".recent.tone-plain")) == if on_card.is_empty() or is_amber { 0 } else { 1 }

  tab.click("Table")
  expect tab.texts(css("td .recent")) == on_card
  expect (tab.count(css("td .recent.tone-warning")) == 1) == is_amber
  expect tab.is_visible("Recent pace") == not on_card.is_empty()

  tab.visit("/projects/{id}")
  expect tab.is_visible("At the recent pace") == not on_card.is_empty()
  [slip, finish] = on_card else {
    tab.close()
    return none
  }

  expect tab.is_visible(slip.replace(" since ", " a week since "))
  expect tab.texts(css(".stats .recent .figure")) == [finish]
  expect (tab.count(css(".stats .recent.tone-warning")) == 1) == is_amber
  tab.close()
  Recent { slip, finish, is_amber }
}

// The note under "At the recent pace" on a project's screen.
fn recent_note(id: Str) -> List<Text> {
  tab = signed_in("eve").open_tab("/projects/{id}")
  note = tab.texts(css(".stats .recent dd:not(.figure)"))
  tab.close()
  note
}

test "a project that held and then lost seven days a week is no closer lately, and still slipping" {
  play(() => {
    atlas = atlas_promising(to_may_31("2027-06-04", "2027-06-04", "2027-07-02"))
    expect shown_on("2027-05-31", atlas)
      == everywhere(["Slipping", "+2.2 days", "Jul 17, 2027"], ["Slipping: 1"])
    for day in ["2027-05-31", "2027-07-18"] {
      expect recent_on(day, atlas)
        == Recent { slip: "+7.0 days since May 3", finish: "No closer lately", is_amber: true }
    }

    expect recent_note(atlas) == ["Losing a day or more each day"]
  })
}

test "one that lost a day less has a finish, however far off" {
  play(() => {
    atlas = atlas_promising(to_may_31("2027-06-04", "2027-06-04", "2027-07-01"))
    expect recent_on("2027-05-31", atlas)
      == Recent { slip: "+6.8 days since May 3", finish: "Oct 15, 2029" }
  })
}

test "a finish at the recent pace is shown up to its day, and then needs a new forecast" {
  play(() => {
    atlas = atlas_promising(to_may_31("2027-06-30", "2027-06-30", "2027-07-14"))
    expect shown_on("2027-05-31", atlas)
      == everywhere(["Slipping", "+1.1 days", "Jul 22, 2027"], ["Slipping: 1"])
    recent = Recent { slip: "+3.5 days since May 3", finish: "Aug 27, 2027" }
    expect recent_on("2027-05-31", atlas) == recent
    expect recent_note(atlas) == ["44 days later than promised"]

    expect shown_on("2027-08-27", atlas) == everywhere(
      ["Past its date", "+1.1 days", "Needs a new forecast"],
      ["Past its date: 1", overdue],
    )
    expect recent_on("2027-08-27", atlas) == recent
    expect recent_on("2027-08-28", atlas)
      == Recent { ..recent, finish: "Needs a new forecast", is_amber: true }
    expect recent_note(atlas) == ["The promised date has passed"]
  })
}

test "a date that has held lately is the finish, and a recent pace starts after the baseline" {
  play(() => {
    atlas = atlas_promising(more_scope)
    expect shown_on("2027-05-10", atlas)
      == everywhere(["Slipping", "+3.5 days", "Oct 29, 2027"], ["Slipping: 1"])
    expect recent_on("2027-05-10", atlas)
      == Recent { slip: "0.0 days since Apr 12", finish: "Aug 4, 2027" }
    expect recent_note(atlas) == ["as promised"]

    agree_on(atlas, 2)
    expect recent_on("2027-05-10", atlas) is none
    promise(atlas, [("2027-06-07", "2027-08-12")])
    expect shown_on("2027-06-07", atlas)
      == everywhere(["Slipping", "+1.0 days", "Aug 23, 2027"], ["Slipping: 1"])
    expect recent_on("2027-06-07", atlas)
      == Recent { slip: "+2.0 days since May 10", finish: "Sep 8, 2027" }
  })
}

test "a recent gain isn't counted on to go on" {
  play(() => {
    atlas = atlas_promising(to_may_31("2027-06-30", "2027-07-28", "2027-07-21"))
    expect shown_on("2027-05-31", atlas)
      == everywhere(["Slipping", "+1.6 days", "Aug 6, 2027"], ["Slipping: 1"])
    expect recent_on("2027-05-31", atlas)
      == Recent { slip: "−1.8 days since May 3", finish: "Jul 21, 2027" }
  })
}

test "a gaining project's recent slip is projected too" {
  play(() => {
    atlas = atlas_promising(to_may_31("2027-08-31", "2027-07-31", "2027-08-07"))
    expect shown_on("2027-05-31", atlas)
      == everywhere(["Gaining", "−1.8 days", "Jul 24, 2027"], ["Holding or gaining: 1"])
    expect recent_on("2027-05-31", atlas)
      == Recent { slip: "+1.8 days since May 3", finish: "Aug 30, 2027" }
  })
}

test "27 days is too short for a recent pace" {
  play(() => {
    atlas = atlas_promising([
      ("2027-03-01", "2027-06-30"), ("2027-05-04", "2027-06-30"), ("2027-05-31", "2027-07-14"),
    ])
    expect recent_on("2027-05-31", atlas) is none
  })
}

test "a closed project has no finish at its recent pace, until it's reopened" {
  play(() => {
    atlas = atlas_promising(to_may_31("2027-06-30", "2027-06-30", "2027-07-14"))
    (ann, eve) = (signed_in("ann"), signed_in("eve"))
    if each(true, false) {
      eve.send(Server.projects.cancel(atlas, Seen.of(0)))
    } else {
      ann.send(Server.projects.deliver(atlas, Seen.of(0)))
    }

    expect recent_on("2027-05-31", atlas) is none
    expect eve.open_tab("/projects/{atlas}").is_visible("+3.5 days a week since May 3")
    eve.send(Server.projects.reopen(atlas, Seen.of(1)))
    expect recent_on("2027-05-31", atlas)
      == Recent { slip: "+3.5 days since May 3", finish: "Aug 27, 2027" }
  })
}

test "a project that's getting no closer shows that it has steadied, but no finish" {
  play(() => {
    atlas = atlas_promising(to_may_31("2027-04-30", "2027-07-30", "2027-07-30"))
    expect shown_on("2027-05-31", atlas) == no_closer_at("+7.0 days")
    expect recent_on("2027-05-31", atlas)
      == Recent { slip: "0.0 days since May 3", finish: "No projected finish" }
    expect recent_note(atlas) == ["Getting no closer overall"]

    promise(atlas, [("2027-06-01", "2027-07-30")])
    expect recent_on("2027-06-01", atlas)
      == Recent { slip: "0.0 days since May 3", finish: "Jul 30, 2027" }
  })
}

// It loses 1,095 days in 1,096, with 3,287 to go.
test "a finish at the recent pace that's off the calendar says so" {
  set_time_limit(2m)
  play(() => {
    atlas = atlas_promising([
      ("2027-03-01", "2036-06-01"), ("2027-03-02", "2036-03-03"), ("2030-03-02", "2039-03-03"),
    ])
    expect recent_on("2030-03-02", atlas)
      == Recent { slip: "+6.9 days since Mar 2", finish: "After the year 9999" }
    expect recent_note(atlas) == ["Barely getting closer"]
  })
}

// ## Several projects

// These are the four projects above that have forecasts on March 1, May 3 and May 31, and then
// Ember, which has no recent pace. This returns their ids.
fn five_projects() -> List<Text> {
  (ann, _) = (invited("ann", shown_as: "Annika Johansson"), invited("eve", :executive))
  ids = ["Atlas", "Beacon", "Comet", "Delta", "Ember"].map(name => started(ann, name))
  for (day, finishes) in [
    ("2027-03-01", "2027-06-04 2027-06-30 2027-06-30 2027-08-31 2027-06-30"),
    ("2027-05-03", "2027-06-04 2027-06-30 2027-07-28 2027-07-31"),
    ("2027-05-31", "2027-07-02 2027-07-14 2027-07-21 2027-08-07 2027-06-30"),
  ] {
    for i, finish in finishes.split(' ').list() { promise(ids[i], [(day, finish)]) }
  }

  ids
}

test "the overview opens in the order of the whole pace, and the table sorts by the recent one" {
  play(() => {
    _ = five_projects()
    tab = signed_in("eve").open_tab("/")
    opening: List<Text> = ["Atlas", "Comet", "Beacon", "Ember", "Delta"]
    expect tab.texts(css("h3")) == opening
    expect tab.texts(css(".stats .figure")) == ["0", "0", "3", "2", "0"]
    tab.click("Table")
    expect tab.texts(css("tbody a")) == opening
    expect tab.texts(css("th"))[5..]
      == ["At this pace", "Recent pace", "At the recent pace", "Last forecast"]
    expect column(tab, "Recent pace") == [
      "+7.0 days since May 3",
      "−1.8 days since May 3",
      "+3.5 days since May 3",
      "",
      "+1.8 days since May 3",
    ]
    expect column(tab, "At the recent pace")
      == ["No closer lately", "Jul 21, 2027", "Aug 27, 2027", "", "Aug 30, 2027"]

    tab.click("Recent pace")
    expect tab.texts(css("tbody a")) == ["Comet", "Delta", "Beacon", "Atlas", "Ember"]
    tab.click("Recent pace")
    expect tab.texts(css("tbody a")) == ["Atlas", "Beacon", "Delta", "Comet", "Ember"]
    tab.click("At the recent pace")
    expect tab.texts(css("tbody a")) == ["Comet", "Beacon", "Delta", "Atlas", "Ember"]
  })
}

test "a table that's sorted by the recent pace carries on when the last one goes" {
  play(() => {
    atlas = atlas_promising(to_may_31("2027-06-30", "2027-06-30", "2027-07-14"))
    eve = signed_in("eve")
    tab = eve.open_tab("/?show=rows")
    tab.click("Recent pace")
    eve.send(Server.projects.cancel(atlas, Seen.of(0)))
    expect becomes_true(15s, () => not tab.is_visible("Recent pace"))
    expect tab.texts(css("tbody td"))
      == ["Atlas", "ann", "Canceled", "Jul 14, 2027", "+1.1 days", "None", "May 31, 2027"]
  })
}

test "all ten of the table's columns are in sight on a desktop, and recent paces fit a phone" {
  set_time_limit(2m)
  play(() => {
    ids = five_projects()
    agree_on(ids[4], 2)
    wait_until("2027-08-28")
    tab = signed_in("eve").open_tab("/?show=rows")
    tab.resize(1_280, 800)
    expect tab.count(css("th")) == 10 and not tab.overflows_horizontally(css(".projects"))
    (last, page) = (tab.bounding_box(css("th:last-child")), tab.bounding_box(css("main")))
    expect last.x + last.width <= page.x + page.width

    tab.resize(320, 800)
    for path in [Text("/"), "/?show=rows", "/projects/{ids[1]}"] {
      tab.visit(path)
      expect not tab.overflows_horizontally(css("html"))
    }
  })
}
