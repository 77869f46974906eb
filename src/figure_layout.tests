// How the figures and their captions are laid out in a real browser.
import test_tabs { BrowserTab, css }
import server/scenarios
import ./helpers/accounts { invited, signed_in }
import ./helpers/steps { agree_on, asking, promise, started }
import ./main { play }

with scenarios, test_tabs

// Atlas has an agreed baseline and a recent pace, and Beacon has neither. This ends on May 31.
fn atlas_and_beacon() -> (Text, Text) {
  (ann, _) = (invited("ann"), invited("eve", :executive))
  (atlas, beacon) = (started(ann, "Atlas"), started(ann, "Beacon"))
  promise(beacon, [("2027-03-01", "2027-06-30")])
  promise(atlas, [("2027-03-01", "2027-06-30"), ("2027-03-22", "2027-08-04")])
  agree_on(atlas, 2)
  promise(atlas, [("2027-05-03", "2027-08-06")])
  promise(beacon, [("2027-05-04", "2027-06-30"), ("2027-05-31", "2027-07-14")])
  promise(atlas, [("2027-05-31", "2027-08-09")])
  (atlas, beacon)
}

const captions = ".stats dd:not(.figure)"

// Whether these are all one line high, as a figure's label is.
fn are_on_one_line(tab: BrowserTab, selector: Str) -> Bool {
  line = tab.bounding_box(css("dt", text: "Baseline")).height
  tab.bounding_boxes(css(selector)).all(box => box.height < 1.5 * line)
}

test "a number that ends a caption stays on a line with its word, at any width" {
  set_time_limit(2m)
  play(() => {
    (atlas, _) = atlas_and_beacon()
    is_unmoved = each(false, true)
    if is_unmoved { promise(atlas, [("2027-05-31", "2027-08-04")]) }
    tab = signed_in("eve").open_tab("/projects/{atlas}")
    endings: List<Text> = [
      "Mar 1, 2027",
      if is_unmoved { "forecast 2" } else { "(forecast 2)" },
      "May 3",
    ]
    numbered =
      tab.texts(css(captions)).filter(it => it.replace(")", "").bytes.last()?.is_digit() == true)
    expect numbered.size == 3 and tab.texts(css("{captions} .unbroken:last-child")) == endings
    for i, ending in endings { expect numbered[i].ends_with(ending) }

    for width in [1_280, 1_000, 800, 600, 430, 410, 390, 375, 360, 320] {
      tab.resize(width, 800)
      expect are_on_one_line(tab, "{captions} .unbroken")
    }
  })
}

test "six figures on a desktop each fit on a line" {
  play(() => {
    (atlas, _) = atlas_and_beacon()
    tab = signed_in("eve").open_tab("/projects/{atlas}")
    tab.resize(1_280, 800)
    figures = tab.bounding_boxes(css(".stats .figure"))
    slip = tab.bounding_box(css(".figure", text: "+0.5 days"))
    expect figures.size == 6 and figures.all(it => it.y == slip.y and it.height == slip.height)
  })
}

// Whether there are two of these, side by side at the same height.
fn are_level(tab: BrowserTab, selector: Str) -> Bool {
  [left, right] = tab.bounding_boxes(css(selector)) else return false
  left.x < right.x and left.y == right.y
}

test "the charts and figures of cards side by side are level, whatever else one of them has" {
  set_time_limit(2m)
  play(() => {
    (atlas, beacon) = atlas_and_beacon()
    has_more = each(false, true)
    if has_more {
      // Atlas has flags and needs a new forecast, and Beacon gets a recent pace too.
      _ = signed_in("ann").send(asking(atlas, 3))
      promise(beacon, [("2027-08-16", "2027-08-30")])
    }

    tab = signed_in("eve").open_tab("/")
    for width in [1_280, 800] {
      tab.resize(width, 800)
      expect are_level(tab, ".chart") and are_level(tab, ".chart + dl")
      expect are_level(tab, "dl.recent") == has_more and tab.count(css(".agreements")) == 1
    }
  })
}
