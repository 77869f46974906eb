// What a click on the chart chooses in a real browser, once the dots are close together.
import test_tabs { BoundingBox, BrowserTab, css }
import server/scenarios { wait }
import ./account { joined, signed_in }
import ./forecasts { date, forecast, week }
import ./main { play }
import ./projects { started }

with scenarios, test_tabs

// Starts a project whose date begins `days_ahead` away, and moves by `slip` days each week.
fn steady_project(weeks: Int, days_ahead: Int, slip: Int) -> Text {
  id = started(joined("ann"), "Atlas")
  for i in 0..weeks {
    if i > 0 { wait(week) }
    finish = date("2027-03-01").plus_days(days_ahead + slip * i) else never
    forecast(signed_in("ann"), id, "{finish}")
  }

  id
}

fn middle(box: BoundingBox) -> (F64, F64) { (box.x + box.width / 2.0, box.y + box.height / 2.0) }

// Clicks whatever is in the middle of `box`, and returns the number of the forecast that's shown.
fn chosen_at(tab: BrowserTab, box: BoundingBox) -> Int {
  (chart, (x, y)) = (tab.bounding_box(css(".chart")), middle(box))
  tab.point_at(css(".chart"), x - chart.x, y - chart.y)
  tab.pointer_down()
  tab.pointer_up()
  heading = copy tab.texts(css(".forecast-panel h2"))[0]
  heading.words().list()[1].utf8()?.to_int() else panic("there's no number in the heading")
}

test "after half a year of forecasts, a click on a dot still chooses it" {
  set_time_limit(2m)
  play(() => {
    atlas = steady_project(26, days_ahead: 260, slip: 2)
    tab = signed_in("admin").open_tab("/projects/{atlas}")
    tab.resize(1_280, 1_000)
    expect chosen_at(tab, tab.bounding_box("Forecast 10")) == 10
  })
}
