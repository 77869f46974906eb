// Where the headings of the overview's table land in a real browser.
import test_tabs { BoundingBox, BrowserTab, css }
import server/scenarios
import ./helpers/accounts { invited, signed_in }
import ./helpers/reading { contains }
import ./helpers/steps { agree_on, promise, started }
import ./main { play }

with scenarios, test_tabs

// Eve's table on May 31. It has all ten columns, or nine if no baseline is agreed.
fn wide_table(lead: Str, is_agreed: Bool = true) -> BrowserTab {
  (ann, _) = (invited("ann", shown_as: lead), invited("eve", :executive))
  (atlas, beacon) = (started(ann, "Atlas"), started(ann, "Beacon"))
  promise(beacon, [("2027-03-01", "2027-06-30")])
  promise(atlas, [("2027-03-01", "2027-06-30"), ("2027-03-22", "2027-08-04")])
  if is_agreed { agree_on(atlas, 2) }
  promise(atlas, [("2027-05-03", "2027-08-06"), ("2027-05-31", "2027-08-09")])
  signed_in("eve").open_tab("/?show=rows")
}

// The words and arrows that aren't wholly inside a heading's cell, whose lower edge is the rule.
fn spilled(tab: BrowserTab) -> List<BoundingBox> {
  cells = tab.bounding_boxes(css("thead th"))
  tab.bounding_boxes(css("thead th :not(button)"))
    .filter(part => not cells.any(cell => contains(cell, part)))
}

test "every heading is whole and above the rule, in a table that's short of room" {
  set_time_limit(2m)
  play(() => {
    tab = wide_table(each("Annika Johansson", "Johansson-Montgomery, Annika Maria"))
    for width in [1_000, 1_100, 1_280] {
      tab.resize(width, 800)
      expect tab.count(css("thead th")) == 10 and spilled(tab) == []
    }
  })
}

// The longest name leaves every other column as narrow as it can be. The headings begin to wrap at
// 960 pixels, and on a narrow screen the rows are cards, with none.
test "whatever its columns, its width and its order, no heading spills out of the table's top row" {
  set_time_limit(5m)
  play(() => {
    tab = wide_table(each(Text("Al"), "W".repeat(100)), is_agreed: each(true, false))
    for heading in ["Project", "Slip per week", "At the recent pace"] {
      tab.click(css("th button", text: heading))
      for width in [800, 959, 960, 1_040, 1_180, 1_280, 1_920] {
        tab.resize(width, 800)
        expect spilled(tab) == []
      }
    }
  })
}
