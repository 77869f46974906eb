// Reading back what the page shows.
import test_tabs { BoundingBox, BrowserTab, css }
import server/scenarios { TestClient }
import ./accounts { signed_in }
import ./steps { wait_until }

pub fn figures(tab: BrowserTab) -> List<Text> { tab.texts(css(".stats dd")) }

pub fn line(tab: BrowserTab, name: Str) -> Text {
  tab.attribute(css("polyline.{name}"), "points") else ""
}

// The rows of the record on a project's screen, newest first.
pub fn record_on_screen(person: TestClient, id: Str) -> List<Text> {
  tab = person.open_tab("/projects/{id}")
  rows = tab.texts(css(".record tbody td")).chunks(4).map(cells => cells.join(" | "))
  tab.close()
  rows
}

pub fn contains(outer: BoundingBox, inner: BoundingBox) -> Bool {
  outer.x <= inner.x
    and inner.x + inner.width <= outer.x + outer.width
    and outer.y <= inner.y
    and inner.y + inner.height <= outer.y + outer.height
}

// The standing, the slip per week and "At this pace". `totals` leaves out those that are zero.
pub data Shown { screen: List<Text>, card: List<Text>, row: List<Text>, totals: List<Text> }

// What an executive is shown of the only project.
pub fn shown_on(day: Str, id: Str) -> Shown {
  wait_until(day)
  tab = signed_in("admin").open_tab("/projects/{id}")
  screen =
    tab.texts(css("hgroup .badge, .stats div:nth-last-child(-n + 2 of :not(.recent)) .figure"))
  tab.visit("/")
  card = tab.texts(css(".project-card :is(.badge, dl:not(.recent) div:nth-child(n + 2) dd)"))
  tab.click("Table")
  row = tab.texts(css("td:is(:nth-child(3), :nth-child(5), :nth-child(6))"))
  shown = Shown { screen, card, row, totals: totals(tab) }
  tab.close()
  shown
}

pub fn totals(tab: BrowserTab) -> List<Text> {
  tab.texts(css(".stats :is(dt, .figure)"))
    .chunks(2)
    .filter(total => total[1] != "0")
    .map(total => total.join(": "))
}

// The table has `in_table` for "At this pace", where that differs.
pub fn everywhere(words: List<Text>, totals: List<Text>, in_table: Str? = none) -> Shown {
  Shown { screen: words, card: words, row: [words[0], words[1], in_table else words[2]], totals }
}

// How a project that's getting no closer is shown, at this slip per week.
pub fn no_closer_at(slip: Str, other_totals: List<Text> = []) -> Shown {
  everywhere(
    ["Getting no closer", slip, "Getting no closer"],
    [Text("Getting no closer: 1")] + other_totals,
    in_table: "None",
  )
}

pub fn with_no_pace(standing: Str, totals: List<Text>) -> Shown {
  everywhere([standing, "Not known", "Too early to tell"], totals, in_table: "None")
}

pub const overdue = "Forecast overdue: 1"
