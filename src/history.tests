// A project's screen, read back against figures that were worked out by hand.
import calls { Seen }
import test_tabs { css }
import server/scenarios { TestClient, wait }
import ./helpers/accounts { invited, signed_in }
import ./helpers/reading { figures, line }
import ./helpers/steps {
  atlas_promising, forecast, forecasts_of, promised_weekly, started, wait_until, week,
}
import ./main { play }

with scenarios, test_tabs

test "a slipping project shows its pace, its projected finish and every forecast" {
  play(() => {
    atlas = promised_weekly(invited("ann"), "Atlas", ["2027-04-30", "2027-05-10", "2027-05-07"])
    tab = signed_in("admin").open_tab("/projects/{atlas}")
    expect tab.is_visible("Slipping") and not tab.is_visible("Add forecast")
    expect figures(tab) == [
      "Apr 30, 2027", "on Mar 1, 2027",
      "May 7, 2027", "7 days later",
      "+3.5 days", "over 14 days",
      "Jun 29, 2027", "53 days later than promised",
    ]

    expect tab.texts(css(".log tbody td")) == [
      "3", "Mar 15, 2027", "May 7, 2027", "3 days earlier", "Reason 3.", "ann",
      "2", "Mar 8, 2027", "May 10, 2027", "10 days later", "Reason 2.", "ann",
      "1", "Mar 1, 2027", "Apr 30, 2027", "First forecast", "Reason 1.", "ann",
    ]
  })
}

test "a project that moves a week each week is getting no closer, and has no projected finish" {
  play(() => {
    ann = invited("ann")
    tab = ann.open_tab("/projects/{promised_weekly(ann, "Atlas", ["2027-04-30", "2027-05-07"])}")
    expect tab.texts(css("hgroup .badge")) == ["Getting no closer"]
    expect figures(tab)[4..]
      == ["+7.0 days", "over 7 days", "Getting no closer", "No projected finish"]
  })
}

test "a date that holds or comes forward isn't called slipping" {
  play(() => {
    ann = invited("ann")
    tab = ann.open_tab("/projects/{promised_weekly(ann, "Atlas", ["2027-04-30", "2027-04-30"])}")
    expect tab.texts(css("hgroup .badge")) == ["Holding"]
    expect figures(tab)[4..] == ["0.0 days", "over 7 days", "Apr 30, 2027", "as promised"]
    tab.close()

    // It gains a day each day, so the 40 that are left take 20.
    other = ann.open_tab("/projects/{promised_weekly(ann, "Beacon", ["2027-05-01", "2027-04-24"])}")
    expect other.texts(css("hgroup .badge")) == ["Gaining"]
    expect figures(other)[4..]
      == ["−7.0 days", "over 7 days", "Apr 4, 2027", "20 days earlier than promised"]
  })
}

test "a project that has steadied shows its recent pace beside the whole one" {
  play(() => {
    ann = invited("ann")
    atlas = promised_weekly(ann, "Atlas", ["2027-06-01", "2027-06-09"])
    wait(week * 2)
    ann_later = signed_in("ann")
    wait(week * 2)
    forecast(ann_later, atlas, "2027-06-11")
    expect figures(ann_later.open_tab("/projects/{atlas}"))[4..6]
      == ["+2.0 days", "+0.5 days a week since Mar 8"]
  })
}

test "a lead records their first forecast" {
  play(() => {
    ann = invited("ann")
    tab = ann.open_tab("/projects/{started(ann, "Atlas")}")
    expect tab.is_visible("No forecasts yet")
    tab.click("Add forecast")
    tab.type("Expected finish", "2027-02-28")
    tab.click("Record forecast")
    expect tab.is_visible("That day has already passed. Choose today or later.")
    tab.type("Expected finish", "2027-04-30")
    expect tab.is_visible("Friday, April 30, 2027 is 60 days away")
    tab.click("Record forecast")
    expect tab.texts(css("hgroup .badge")) == ["Too early to tell"]
    expect figures(tab)[2..6]
      == ["Apr 30, 2027", "No change", "Not known", "from one day's forecasts"]
    expect not tab.is_visible("Record forecast")
  })
}

test "the form shows what a new date would do, and asks why it has moved" {
  play(() => {
    ann = invited("ann")
    atlas = promised_weekly(ann, "Atlas", ["2027-04-30", "2027-05-10"])
    wait(week)
    tab = ann.open_tab("/projects/{atlas}?forecasting=true")
    expect tab.value("Expected finish") == "2027-05-10" and tab.is_visible("Note (optional)")
    tab.type("Expected finish", "2027-05-07")
    expect tab.texts(css(".preview > *")) == [
      "3 days earlier (the last forecast was May 10, 2027)",
      "The date has moved 7 days later in 14 days. At this pace it would finish on Jun 29, 2027, 53 days later than promised.",
    ]

    tab.click("Record forecast")
    expect tab.is_visible("The date has moved, so say why in a sentence.")
    tab.type("Why has it moved?", "We dropped exports.")
    tab.click("Record forecast")
    expect forecasts_of(ann, atlas)[2].reason == "We dropped exports."
  })
}

test "a forecast is recorded once, whatever the network does" {
  play(() => {
    ann = invited("ann")
    atlas = promised_weekly(ann, "Atlas", ["2027-04-30"])
    tab = ann.open_tab("/projects/{atlas}?forecasting=true")
    tab.set_network(each(:lost_request(1), :lost_reply(1), :repeat(5s)))
    tab.click("Record forecast")
    wait(45s)
    expect forecasts_of(ann, atlas).size == 2 and not tab.is_visible("Record forecast")
  })
}

test "a form that was opened before another forecast stops once, and keeps what was typed" {
  play(() => {
    ann = invited("ann")
    atlas = promised_weekly(ann, "Atlas", ["2027-04-30"])
    tab = ann.open_tab("/projects/{atlas}?forecasting=true")
    tab.type("Expected finish", "2027-05-03")
    tab.type("Why has it moved?", "Flu.")
    forecast(ann, atlas, "2027-05-20")
    wait(each(0s, 20s))
    tab.click("Record forecast")
    expect tab.has_text(css("dialog"), "changed since") and forecasts_of(ann, atlas).size == 2
    expect tab.is_visible("17 days earlier (the last forecast was May 20, 2027)")
    expect tab.texts(css(".preview p"))
      == ["There will be a pace once forecasts have been made on two different days."]
    tab.click("Record forecast")
    expect forecasts_of(ann, atlas)[2].reason == "Flu."
  })
}

test "a reply keeps the names that a page from before a deploy reads" {
  play(() => {
    atlas = atlas_promising([("2027-03-01", "2027-03-09"), ("2027-03-08", "2027-03-09")])
    wait_until("2027-03-10")
    reply = signed_in("eve").post_call(Server.history.of(atlas))
    expect reply.int_at("entries.size") == 2 and reply.text_at("project.pace.outlook") == "lapsed"
  })
}

// ## The chart

test "the chart draws each forecast against its day, and the pace up to the finish line" {
  play(() => {
    ann = invited("ann")
    atlas = promised_weekly(ann, "Atlas", ["2027-04-30", "2027-05-10", "2027-05-07"])
    wait(week)
    tab = ann.open_tab("/projects/{atlas}")

    // Counting from March 1, the forecasts are (0, 60), (7, 70) and (14, 67), and lead to day 120.
    // With its margins the chart runs from -10 to 130 across, and from 55 to 125 up.
    expect line(tab, "promises") == "7.14,92.86 12.14,78.57 17.14,82.86"
    expect line(tab, "trend") == "17.14,82.86 92.86,7.14"
    expect line(tab, "finish-line") == "0.00,192.86 100.00,-7.14"
    expect tab.texts(css(".landing")) == ["Jun 29, 2027"]
    expect tab.texts(css(".tick-up")) == ["Apr 26", "May 10", "May 24", "Jun 7", "Jun 21"]
    expect tab.texts(css(".tick-across"))
      == ["Mar 2027", "Apr 2027", "May 2027", "Jun 2027", "Jul 2027"]
    for (part, position) in [
      (".promise:last-child", "left: 17.14"),
      (".promise:last-child", "top: 82.8"),
      (".landing", "left: 92.8"),
      (".landing", "top: 7.14"),
      (".today", "left: 22.14"),
      (".tick-up:first-child", "bottom: 1.42"),
      (".tick-across:first-of-type", "left: 7.14"),
    ] {
      expect (tab.attribute(css(part), "style") else "").contains(position)
    }

    // It now runs from -3 to 24 across, and from 51 to 79 up.
    tab.click("So far")
    expect line(tab, "promises") == "11.11,67.86 37.04,32.14 62.96,42.86"
    expect tab.count(css(".landing")) == 0
  })
}

test "the chart of a project that's getting no closer marks no finish" {
  play(() => {
    ann = invited("ann")
    tab = ann.open_tab("/projects/{promised_weekly(ann, "Atlas", ["2027-04-30", "2027-05-07"])}")
    expect tab.count(css(".landing")) == 0
    expect tab.texts(css(".verdict")) == [
      "The date has moved 7 days later in 7 days. The project is getting no closer, so there's no finish to project.",
    ]
  })
}

// Whether the legend lists "At this pace", on the project's screen and on the overview.
fn lists_dashes(lead: TestClient, id: Str) -> List<Bool> {
  [Text("/projects/{id}"), "/"].map(path => {
    tab = lead.open_tab(path)
    is_listed = tab.texts(css(".legend li")).has("At this pace")
    expect is_listed == (tab.count(css("polyline.trend")) > 0)
    tab.close()
    is_listed
  })
}

test "a legend lists the pace only if a chart has dashes" {
  play(() => {
    ann = invited("ann")
    atlas = promised_weekly(ann, "Atlas", ["2027-03-10"])
    expect lists_dashes(ann, atlas) == [false, false]
    wait(week)
    forecast(ann, atlas, each("2027-03-10", "2027-03-20"))
    expect lists_dashes(ann, atlas) == [true, true]
    expect lists_dashes(ann, promised_weekly(ann, "Beacon", ["2027-04-30"])) == [false, true]

    // It's to finish today, and then that has passed.
    forecast(ann, atlas, "2027-03-08")
    expect lists_dashes(ann, atlas) == [false, false]
    wait(24h)
    expect lists_dashes(ann, atlas) == [false, false]

    forecast(ann, atlas, "2027-03-12")
    ann.send(Server.projects.deliver(atlas, Seen.of(0)))
    expect lists_dashes(ann, atlas) == [false, false]
  })
}

test "a dot, an arrow, the log or a link chooses the forecast that's shown beside the chart" {
  play(() => {
    ann = invited("ann")
    atlas = promised_weekly(ann, "Atlas", ["2027-04-30", "2027-05-10", "2027-05-07"])
    tab = ann.open_tab("/projects/{atlas}")
    expect tab.is_visible("Forecast 3 of 3") and tab.is_disabled("Later forecast")
    expect tab.attribute("Forecast 2", "data-tip") == "On Mar 8, promised May 10, 2027"
    tab.click("Forecast 2")
    expect tab.texts(css(".selected-forecast :is(small, strong, span, blockquote)"))
      == ["On Mar 8, 2027, ann promised", "May 10, 2027", "10 days later", "Reason 2."]
    tab.click("Earlier forecast")
    tab.reload()
    expect tab.is_visible("Forecast 1 of 3")
    tab.click(css("tbody button", text: "Mar 8, 2027"))
    expect tab.is_visible("Forecast 2 of 3") and tab.is_focused(css("aside"))
    tab.visit("/projects/{atlas}?forecast=99")
    expect tab.is_visible("Forecast 3 of 3")

    tab.click("Add forecast")
    tab.click("Record forecast")
    expect tab.is_visible("Forecast 4 of 4")
  })
}
