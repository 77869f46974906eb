// What a click on the chart chooses in a real browser, once the dots are close together.
import test_tabs { BoundingBox, BrowserTab, css }
import server/scenarios { wait }
import ./helpers/accounts { invited, signed_in }
import ./helpers/steps { date, forecast, started, week }
import ./main { play }
import ./questions

with scenarios, test_tabs

// Starts a project whose date begins `days_ahead` away, and moves by `slip` days each week.
fn steady_project(weeks: Int, days_ahead: Int, slip: Int) -> Text {
  id = started(invited("ann"), "Atlas")
  for i in 0..weeks {
    if i > 0 { wait(week) }
    finish = date("2027-03-01").plus_days(days_ahead + slip * i) else never
    forecast(signed_in("ann"), id, "{finish}")
  }

  id
}

fn middle(box: BoundingBox) -> (F64, F64) { (box.x + box.width / 2.0, box.y + box.height / 2.0) }

// Clicks whatever is in the middle of `box`, and returns the number of the forecast that's shown.
fn chosen_at(tab: BrowserTab, box: BoundingBox) -> Int {
  (chart, (x, y)) = (tab.bounding_box(css(".chart")), middle(box))
  tab.point_at(css(".chart"), x - chart.x, y - chart.y)
  tab.pointer_down()
  tab.pointer_up()
  heading = copy tab.texts(css(".forecast-panel h2"))[0]
  heading.words().list()[1].utf8()?.to_int() else panic("there's no number in the heading")
}

test "after half a year of forecasts, a click on a dot still chooses it" {
  set_time_limit(2m)
  play(() => {
    atlas = steady_project(26, days_ahead: 260, slip: 2)
    tab = signed_in("admin").open_tab("/projects/{atlas}")
    tab.resize(1_280, 1_000)
    expect chosen_at(tab, tab.bounding_box("Forecast 10")) == 10
  })
}

// How far from its middle a dot is drawn, with a pixel to spare for where a click lands.
const dot_radius = 5.4

fn distance(a: BoundingBox, b: BoundingBox) -> F64 {
  ((ax, ay), (bx, by)) = (middle(a), middle(b))
  ((ax - bx) * (ax - bx) + (ay - by) * (ay - by)).sqrt()
}

// Dots that are very close are drawn over each other, and then either of them is right.
test "however crowded a chart is, a click on a dot chooses one that's drawn there" {
  set_time_limit(5m)
  play(() => {
    (weeks, days_ahead, slip) = each((12, 120, 2), (16, 400, 0), (16, 300, -5), (40, 30, 9))
    atlas = steady_project(weeks, days_ahead, slip)
    tab = signed_in("admin").open_tab("/projects/{atlas}")
    for width in [390, 1_280] {
      tab.resize(width, 1_400)
      dots = tab.bounding_boxes(css(".dot"))
      expect dots.size == weeks

      // This jumps about, so that a click that did nothing can't pass for a neighbor's.
      for step in 0..weeks {
        clicked = dots[step * 7 % weeks]
        expect distance(dots[chosen_at(tab, clicked) - 1], clicked) <= dot_radius
      }
    }
  })
}

test "a click on a question mark chooses its forecast, even where later dots pass close by" {
  set_time_limit(2m)
  play(() => {
    atlas = steady_project(12, days_ahead: 1_500, slip: 9)
    admin = signed_in("admin")
    _ = admin.send(Server.questions.ask(atlas, 4, "Why?"))
    tab = admin.open_tab("/projects/{atlas}")
    tab.resize(each(390, 1_280), 1_400)
    expect chosen_at(tab, tab.bounding_box(css(".dot .question-mark"))) == 4
  })
}
