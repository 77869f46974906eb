// Where a chart's labels land in a real browser.
import calls { Seen }
import test_tabs { BoundingBox, BrowserTab, css }
import server/scenarios
import ./helpers/accounts { invited, signed_in }
import ./helpers/reading { contains }
import ./helpers/steps { date, forecast, promise, promised_weekly, started, wait_until }
import ./main { play }
import ./projects

with scenarios, test_tabs

// The labels on the screen that aren't wholly inside a chart's card.
fn stray_labels(tab: BrowserTab) -> List<BoundingBox> {
  cards = tab.bounding_boxes(css(".card:has(.chart)"))
  tab.bounding_boxes(css(".tick-across, .tick-up span, .today span, .landing span"))
    .filter(label => not cards.any(card => contains(card, label)))
}

test "a label at the very end of the axis is inside its card" {
  play(() => {
    atlas = promised_weekly(invited("ann"), "Atlas", ["2027-06-29"])
    wait_until("2027-05-31")
    forecast(signed_in("ann"), atlas, "2027-08-11")
    (path, width) = each((Text("/projects/{atlas}"), 390), (Text("/"), 1_280))
    tab = signed_in("admin").open_tab(path)
    tab.resize(width, 800)
    expect tab.texts(css(".tick-across")).last() == "Nov 2027"
    expect stray_labels(tab) == []
  })
}

// Over these lengths, the fifth and then the sixth month's label comes in at the end of the axis.
// The widths are the narrowest at which each layout is used.
test "wherever an axis ends, every label is inside its card and clear of the next" {
  set_time_limit(5m)
  play(() => {
    admin = signed_in("admin")  // A lead can't start this many projects in a day.
    var paths: List<Text> = ["/"]
    for days in [0, 30, 400, 3_600] + List.filled_by(22, i => 110 + 2 * i) {
      finish = date("2027-03-01").plus_days(days) else never
      paths.push("/projects/{promised_weekly(admin, "In {days} days", ["{finish}"])}")
    }

    tab = admin.open_tab("/")
    for path in paths {
      tab.visit(path)
      for width in [320, 640, 960, 1_280] {
        tab.resize(width, 800)
        expect stray_labels(tab) == []
        under = tab.bounding_boxes(css(".tick-across"))
        expect under.all(label => under.count(other => other.overlaps(label)) == 1)
      }
    }
  })
}

// The labels of the axes, and of today, that the date of the finish runs into.
fn under_the_finish(tab: BrowserTab) -> List<BoundingBox> {
  finish = tab.bounding_box(css(".landing span"))
  tab.bounding_boxes(css(".tick-across, .tick-up span, .today span"))
    .filter(label => label.overlaps(finish))
}

test "a projected finish near the left edge is clear of the axis, and inside its card" {
  set_time_limit(2m)
  play(() => {
    (first, day, second, projected) = each(
      ("2027-12-15", "2027-03-08", "2027-11-15", "Apr 25, 2027"),
      ("2028-06-30", "2027-03-15", "2027-06-30", "Mar 19, 2027"),
    )
    atlas = started(invited("ann"), "Atlas")
    promise(atlas, [("2027-03-01", first), (day, second)])
    tab = signed_in("admin").open_tab("/projects/{atlas}")
    for width in [390, 360, 320, 1_280] {
      tab.resize(width, 800)
      expect tab.texts(css(".landing")) == [projected]
      expect under_the_finish(tab) == [] and stray_labels(tab) == []
    }
  })
}

// The other labels are all outside the plot, so a date that's inside it is clear of them wherever
// they fall. These gains, slips and deliveries put the finish near each of the plot's edges.
test "wherever a project finishes, that date is inside the plot and clear of every label" {
  set_time_limit(5m)
  play(() => {
    (admin, today) = (signed_in("admin"), each("2027-03-08", "2027-08-02"))
    var plans: List<(Text, Int)> = []
    for first in ["2027-03-08", "2027-06-30", "2028-06-30"] {
      for days_ahead in [0, 6, 114, 480] {
        plans.push((promised_weekly(admin, "Atlas", [first]), days_ahead))
      }
    }

    delivered = promised_weekly(admin, "Beacon", ["2027-06-30"])
    admin.send(Server.projects.deliver(delivered, Seen.of(0)))
    for (id, days_ahead) in plans {
      promise(id, [(today, "{date(today).plus_days(days_ahead) else never}")], lead: "admin")
    }

    tab = signed_in("admin").open_tab("/")
    var measured = 0
    for id in plans.map(it => it.0) + [delivered] {
      tab.visit("/projects/{id}")
      for reach in ["To the finish", "So far"] {
        tab.click(reach)
        if tab.count(css(".landing")) == 0 { continue }
        measured += 1
        for width in [320, 1_280] {
          tab.resize(width, 800)
          expect under_the_finish(tab) == [] and stray_labels(tab) == []
          expect contains(tab.bounding_box(css(".plot")), tab.bounding_box(css(".landing span")))
        }
      }
    }

    expect measured >= 10  // Some finishes are off the chart, but not so many that this is idle.
  })
}
