// What the screens show of a project with an agreed baseline, against figures that were worked out
// by hand.
import calls { Seen }
import test_tabs { BrowserTab, css }
import server/scenarios { kill, start }
import ./helpers/accounts { invited, signed_in }
import ./helpers/reading {
  column, everywhere, figure, finish_label, no_closer_at, overdue, shown_on, with_no_pace,
}
import ./helpers/steps {
  agree_on, asking, atlas_promising, more_scope, promise, started, wait_until,
}
import ./main { play }
import ./projects

with scenarios, test_tabs

// Opens a screen as Eve, and reads something from it.
fn on_screen(path: Str, look: fn(BrowserTab) -> List<Text>) -> List<Text> {
  tab = signed_in("eve").open_tab(path)
  texts = look(tab)
  tab.close()
  texts
}

fn read(path: Str, selector: Str) -> List<Text> { on_screen(path, tab => tab.texts(css(selector))) }

// The slip per week and the finish, each with its caption.
fn pace_of(id: Str) -> List<Text> {
  on_screen("/projects/{id}", tab => figure(tab, "Slip per week") + figure(tab, finish_label(tab)))
}

fn figure_of(id: Str, label: Str) -> List<Text> {
  on_screen("/projects/{id}", tab => figure(tab, label))
}

// What the card and the table say of the only project's agreed baselines.
fn on_overview() -> List<Text> {
  read("/", ".agreements") + on_screen("/?show=rows", tab => {
    if tab.texts(css("th")).has("Baseline") { column(tab, "Baseline") } else { [] }
  })
}

// What Ann's form says that this forecast would do.
fn preview(id: Str, day: Str, finish: Str) -> List<Text> {
  wait_until(day)
  tab = signed_in("ann").open_tab("/projects/{id}?forecasting=true")
  tab.type("Expected finish", finish)
  said = tab.texts(css(".preview p"))
  tab.click("Cancel")
  tab.close()
  said
}

test "a date that has held since more scope was agreed is holding" {
  set_time_limit(2m)
  play(() => {
    atlas = atlas_promising(more_scope)
    expect shown_on("2027-05-10", atlas)
      == everywhere(["Slipping", "+3.5 days", "Oct 29, 2027"], ["Slipping: 1"])
    expect on_overview() == []
    agree_on(atlas, 2)
    if each(false, true) {
      kill()
      start([])
    }

    expect shown_on("2027-05-10", atlas)
      == everywhere(["Holding", "0.0 days", "Aug 4, 2027"], ["Holding or gaining: 1"])
    expect pace_of(atlas) == ["0.0 days", "over 28 days", "Aug 4, 2027", "as promised"]
    expect read("/projects/{atlas}", ".stats dt")
      == ["First promised", "Promised now", "Baseline", "Slip per week", "At this pace"]
    expect figure_of(atlas, "First promised") == ["Jun 30, 2027", "on Mar 1, 2027"]
    expect figure_of(atlas, "Promised now") == ["Aug 4, 2027", "35 days later"]
    expect read("/projects/{atlas}", ".verdict")
      == ["After 28 days the date is still that of its baseline, so the pace agrees with it."]

    expect figure_of(atlas, "Baseline") == ["Aug 4, 2027", "No change since forecast 2"]
    expect on_overview()
      == List.filled(2, Text("1 agreed baseline. The date is 35 days later than first promised."))
    expect read("/projects/{atlas}", ".unused-baseline") == []
    expect read("/", ".stats dd").filter(it => it.contains("first promised")) == []
    expect shown_on("2027-08-05", atlas) == everywhere(
      ["Past its date", "0.0 days", "Needs a new forecast"],
      ["Past its date: 1", overdue],
    )
  })
}

test "a later slip is measured from the baseline, as the form shows beforehand" {
  play(() => {
    atlas = atlas_promising(more_scope)
    agree_on(atlas, 2)
    expect preview(atlas, "2027-05-24", "2027-08-10") == [
      "Since its baseline, the date has moved 6 days later in 42 days. At this pace it would finish on Aug 23, 2027, 13 days later than promised.",
    ]

    promise(atlas, [("2027-05-24", "2027-08-10")])
    expect shown_on("2027-05-24", atlas)
      == everywhere(["Slipping", "+1.0 days", "Aug 23, 2027"], ["Slipping: 1"])
    expect pace_of(atlas)[1] == "over 42 days"

    promise(atlas, [("2027-06-07", "2027-08-12")])
    expect pace_of(atlas)[..3] == ["+1.0 days", "+2.0 days a week since May 10", "Aug 23, 2027"]

    wait_until("2027-08-11")
    signed_in("ann").send(Server.projects.deliver(atlas, Seen.of(0)))
    expect pace_of(atlas)[2..]
      == ["Aug 11, 2027", "42 days later than first promised, and 7 days later than its baseline"]
  })
}

test "the baseline's caption says that it's the promised date that differs" {
  play(() => {
    atlas = atlas_promising([("2027-03-01", "2027-06-30"), ("2027-03-22", "2027-08-04")], agreed: 2)
    promise(atlas, [("2027-05-03", "2027-08-06"), ("2027-05-31", "2027-08-09")])
    for (finish, caption) in [
      ("2027-08-09", "The promised date is 5 days later than this (forecast 2)"),
      ("2027-08-03", "The promised date is 1 day earlier than this (forecast 2)"),
      ("2027-08-04", "No change since forecast 2"),
    ] {
      promise(atlas, [("2027-05-31", finish)])
      expect figure_of(atlas, "Baseline") == ["Aug 4, 2027", caption]
    }
  })
}

test "a project can be getting no closer since its baseline" {
  play(() => {
    atlas = atlas_promising(more_scope)
    agree_on(atlas, 2)
    promise(atlas, [("2027-05-17", "2027-09-08")])
    expect shown_on("2027-05-17", atlas) == no_closer_at("+7.0 days")
  })
}

test "no agreement hides that a project has been getting no closer since it started" {
  set_time_limit(2m)
  play(() => {
    atlas = atlas_promising([("2027-03-01", "2027-04-30"), ("2027-03-15", "2027-08-08")], agreed: 2)
    for (day, slip) in [("2027-05-31", "+7.7 days"), ("2027-06-09", "+7.0 days")] {
      promise(atlas, [(day, "2027-08-08")])
      expect shown_on(day, atlas) == no_closer_at(slip)
    }

    expect figure_of(atlas, "Baseline") == ["Aug 8, 2027", "No change since forecast 2"]
    expect read("/projects/{atlas}", ".unused-baseline") == [
      "The agreed baseline isn't being used, because the date has moved 100 days later in the 100 days since the starting forecast, and that counts as getting no closer.",
    ]

    expect shown_on("2027-06-10", atlas) == no_closer_at("+7.0 days")
    expect preview(atlas, "2027-06-10", "2027-08-09") == [
      "Since its starting forecast, the date has moved 101 days later in 101 days. The project is getting no closer, so there's no finish to project.",
    ]

    promise(atlas, [("2027-06-10", "2027-08-08")])
    expect shown_on("2027-06-10", atlas)
      == everywhere(["Holding", "0.0 days", "Aug 8, 2027"], ["Holding or gaining: 1"])
    expect pace_of(atlas)[1] == "over 87 days"
    expect read("/projects/{atlas}", ".unused-baseline") == []
  })
}

test "a date that's back where it was first promised, and a delivery on the baseline, read well" {
  play(() => {
    atlas = atlas_promising([("2027-03-01", "2027-03-12"), ("2027-03-08", "2027-03-10")], agreed: 2)
    promise(atlas, [("2027-03-09", "2027-03-12")])
    _ = signed_in("ann").send(asking(atlas, 3))
    expect on_overview() == [
      "1 agreed baseline. The date is as first promised.",
      "1 agreed baseline. The date is as first promised. Baseline request waiting",
    ]

    wait_until("2027-03-10")
    signed_in("ann").send(Server.projects.deliver(atlas, Seen.of(0)))
    expect pace_of(atlas)[3] == "2 days earlier than first promised, and on its baseline"
  })
}

test "the overview's order goes by each project's baseline" {
  play(() => {
    (ann, _) = (invited("ann"), invited("eve", :executive))
    (atlas, beacon) = (started(ann, "Atlas"), started(ann, "Beacon"))
    for (day, first, second) in [
      ("2027-03-01", "2027-06-01", "2027-06-01"),
      ("2027-03-08", "2027-06-07", "2027-06-03"),
      ("2027-03-15", "2027-06-08", "2027-06-05"),
    ] {
      promise(atlas, [(day, first)])
      promise(beacon, [(day, second)])
    }

    expect read("/", "h3") == ["Atlas", "Beacon"]
    agree_on(atlas, 2)
    expect read("/", "h3") == ["Beacon", "Atlas"]
  })
}

// ## Forecasts on the baseline's own day

test "another forecast on the baseline's day counts as a move, until it's agreed too" {
  play(() => {
    atlas = atlas_promising([("2027-03-01", "2027-06-30"), ("2027-04-12", "2027-08-04")], agreed: 2)
    expect shown_on("2027-04-12", atlas) == with_no_pace("Too early to tell", [])
    promise(atlas, [("2027-04-12", "2027-08-06")])
    expect shown_on("2027-04-12", atlas) == with_no_pace("Slipping", ["Slipping: 1"])
    expect pace_of(atlas)[..2] == ["Not known", "from the baseline's day alone"]
    expect figure_of(atlas, "Baseline")
      == ["Aug 4, 2027", "The promised date is 2 days later than this (forecast 2)"]

    promise(atlas, [("2027-04-19", "2027-08-06")])
    expect shown_on("2027-04-19", atlas)
      == everywhere(["Slipping", "+2.0 days", "Sep 19, 2027"], ["Slipping: 1"])
    agree_on(atlas, 3)
    expect shown_on("2027-04-19", atlas)
      == everywhere(["Holding", "0.0 days", "Aug 6, 2027"], ["Holding or gaining: 1"])

    expect on_overview()
      == List.filled(2, Text("2 agreed baselines. The date is 37 days later than first promised."))
    expect on_screen("/projects/{atlas}", tab => column(tab, "Promised finish", table: ".log")) == [
      "Aug 6, 2027",
      "Aug 6, 2027 Agreed baseline",
      "Aug 4, 2027 Agreed baseline",
      "Jun 30, 2027",
    ]
    expect read("/projects/{atlas}", ".log .badge").size == 2

    for number in [1, 2, 3] {
      expect agree_on(atlas, number) fails e and e.message.contains("comes after")
    }

    expect agree_on(atlas, 5) fails e and e.message == "This project has no such forecast."
  })
}

// On May 31, Ann promises July 7.
const july_7: List<(Str, Str)> = [("2027-03-01", "2027-06-30"), ("2027-05-31", "2027-07-07")]

test "a slip on the baseline's day is slipping, with no pace, until its date has passed" {
  play(() => {
    atlas = atlas_promising(july_7 + [("2027-05-31", "2027-09-07")], agreed: 2)
    expect shown_on("2027-05-31", atlas) == with_no_pace("Slipping", ["Slipping: 1"])
    for day in ["2027-08-31", "2027-09-07"] {
      expect shown_on(day, atlas) == with_no_pace("Slipping", ["Slipping: 1", overdue])
    }

    expect shown_on("2027-09-08", atlas)
      == with_no_pace("Past its date", ["Past its date: 1", overdue])
  })
}

test "repeating that date a week later gives it a pace" {
  play(() => {
    atlas = atlas_promising(july_7 + [("2027-05-31", "2027-09-07")], agreed: 2)
    promise(atlas, [("2027-06-07", "2027-09-07")])
    expect shown_on("2027-06-07", atlas) == no_closer_at("+62.0 days")
  })
}

test "one day later than the baseline is slipping, no later is too early, and no closer wins" {
  play(() => {
    (finish, expected) = each(
      ("2027-07-08", with_no_pace("Slipping", ["Slipping: 1"])),
      ("2027-07-07", with_no_pace("Too early to tell", [])),
      ("2027-07-01", with_no_pace("Too early to tell", [])),
      ("2027-10-15", no_closer_at("+8.2 days")),
    )
    atlas = atlas_promising(july_7 + [("2027-05-31", finish)], agreed: 2)
    expect shown_on("2027-05-31", atlas) == expected
  })
}

test "an executive sees the slip before agreeing, and it's listed after those with a pace" {
  play(() => {
    (ann, eve) = (invited("ann"), invited("eve", :executive))
    (atlas, beacon, comet) = (started(ann, "Atlas"), started(ann, "Beacon"), started(ann, "Comet"))
    for id in [atlas, beacon] { promise(id, [("2027-03-01", "2027-06-30")]) }
    promise(atlas, [("2027-05-31", "2027-07-07"), ("2027-05-31", "2027-09-07")])
    promise(beacon, [("2027-05-31", "2027-07-01")])
    promise(comet, [("2027-05-31", "2027-07-01")])
    _ = signed_in("ann").send(asking(atlas, 2))

    tab = signed_in("eve").open_tab("/projects/{atlas}")
    tab.click("Review the request")
    expect tab.texts(css(".preview :is(.badge, p)"))
      == ["Slipping", "At this pace: Too early to tell"]
    tab.click("Agree")

    tab.visit("/")
    expect tab.texts(css("h3")) == ["Beacon", "Atlas", "Comet"]
    expect tab.texts(css(".stats .figure")) == ["0", "0", "2", "0", "0"]
    tab.click("Table")
    tab.click(css("button:not(th *)", text: "Standing"))
    tab.click(css("label", showing: "Slipping"))
    expect column(tab, "Project") == ["Beacon", "Atlas"]
    expect column(tab, "Standing") == ["Slipping", "Slipping"]
    expect column(tab, "Slip per week") == ["+0.1 days", "Not known"]
  })
}
