// Reading back what the page shows.
import test_tabs { BoundingBox, BrowserTab, css }
import server/scenarios { TestClient }
import ./accounts { signed_in }
import ./steps { wait_until }

// ## Figures and tables

// Each figure at the top of a project's screen, and then its caption.
pub fn figures(tab: BrowserTab) -> List<Text> { tab.texts(css(".stats dd")) }

// The figure that has this label, and then any caption. `list` selects the list that it's in.
pub fn figure(tab: BrowserTab, label: Str, list: Str = ".stats") -> List<Text> {
  tab.texts(css("{list} > div:nth-child({position(tab, "{list} dt", label)}) dd"))
}

// The label of a project's finish, which says how it ended if it's closed.
pub fn finish_label(tab: BrowserTab) -> Text {
  labels = tab.texts(css("dt")).filter(it => it is "At this pace" | "Delivered" | "Canceled")
  [label] = labels else panic("there's one project, and it has one finish")
  copy label
}

// A selector for the cells under this heading. `table` selects the table.
pub fn cells_under(tab: BrowserTab, heading: Str, table: Str = ".projects") -> Text {
  "{table} tbody td:nth-child({position(tab, "{table} th", heading)})"
}

pub fn column(tab: BrowserTab, heading: Str, table: Str = ".projects") -> List<Text> {
  tab.texts(css(cells_under(tab, heading, table)))
}

// The cells in the overview's table of the project with this name.
pub fn row_of(tab: BrowserTab, name: Str) -> List<Text> {
  tab.texts(css("tbody tr:nth-child({position(tab, "tbody a", name)}) td"))
}

// A selector for the card of the project with this name, while none is closed.
pub fn card_of(tab: BrowserTab, name: Str) -> Text {
  ".project-card:nth-child({position(tab, "h3", name)})"
}

// Which of the selected elements has this text, counting from 1.
fn position(tab: BrowserTab, selector: Str, text: Str) -> Int {
  (tab.texts(css(selector)).find_where(it => it == text) else panic("that isn't on the screen")) + 1
}

// The points of one of a chart's lines.
pub fn line(tab: BrowserTab, name: Str) -> Text {
  tab.attribute(css("polyline.{name}"), "points") else ""
}

// The rows of the record on a project's screen, newest first.
pub fn record_on_screen(person: TestClient, id: Str) -> List<Text> {
  tab = person.open_tab("/projects/{id}")
  rows = tab.texts(css(".record tbody td")).chunks(4).map(cells => cells.join(" | "))
  tab.close()
  rows
}

pub fn contains(outer: BoundingBox, inner: BoundingBox) -> Bool {
  outer.x <= inner.x
    and inner.x + inner.width <= outer.x + outer.width
    and outer.y <= inner.y
    and inner.y + inner.height <= outer.y + outer.height
}

// ## A project's pace, wherever it's shown

// The standing, the slip per week and "At this pace". `totals` leaves out those that are zero.
pub data Shown { screen: List<Text>, card: List<Text>, row: List<Text>, totals: List<Text> }

// What an executive is shown of the only project.
pub fn shown_on(day: Str, id: Str) -> Shown {
  wait_until(day)
  tab = signed_in("admin").open_tab("/projects/{id}")
  labels: List<Text> = ["Slip per week", finish_label(tab)]
  screen = tab.texts(css("hgroup .badge")) + labels.map(label => copy figure(tab, label)[0])
  tab.visit("/")
  card = tab.texts(css(".project-card .badge"))
    + labels.flat_map(label => figure(tab, label, list: ".project-card dl:not(.recent)"))
  tab.click("Table")
  row = ["Standing", "Slip per week", "At this pace"].flat_map(heading => column(tab, heading))
  shown = Shown { screen, card, row, totals: totals(tab) }
  tab.close()
  shown
}

pub fn totals(tab: BrowserTab) -> List<Text> {
  tab.texts(css(".stats :is(dt, .figure)"))
    .chunks(2)
    .filter(total => total[1] != "0")
    .map(total => total.join(": "))
}

// The table has `in_table` for "At this pace", where that differs.
pub fn everywhere(words: List<Text>, totals: List<Text>, in_table: Str? = none) -> Shown {
  Shown { screen: words, card: words, row: [words[0], words[1], in_table else words[2]], totals }
}

// How a project that's getting no closer is shown, at this slip per week.
pub fn no_closer_at(slip: Str, other_totals: List<Text> = []) -> Shown {
  everywhere(
    ["Getting no closer", slip, "Getting no closer"],
    [Text("Getting no closer: 1")] + other_totals,
    in_table: "None",
  )
}

pub fn with_no_pace(standing: Str, totals: List<Text>) -> Shown {
  everywhere([standing, "Not known", "Too early to tell"], totals, in_table: "None")
}

pub const overdue = "Forecast overdue: 1"
