// Baselines on a project's chart.
import test_tabs { BrowserTab, css }
import server/scenarios
import ./helpers/accounts { invited, signed_in }
import ./helpers/reading { figures, line }
import ./helpers/steps { agree_on, atlas_promising, promise, started }
import ./main { play }

with scenarios, test_tabs

// The numbers of the forecasts that are drawn inside `part` of the chart.
fn drawn(tab: BrowserTab, part: Str = ".promise") -> List<Int> {
  [1, 2, 3, 4].filter(number => tab.count(css("{part} [aria-label='Forecast {number}']")) == 1)
}

test "the chart keeps every forecast, and marks each that was agreed" {
  play(() => {
    atlas = atlas_promising([("2027-03-01", "2027-06-30"), ("2027-04-12", "2027-08-04")], agreed: 2)
    promise(atlas, [("2027-04-12", "2027-08-06"), ("2027-04-19", "2027-08-06")])
    agree_on(atlas, 3)
    tab = signed_in("eve").open_tab("/projects/{atlas}")
    expect drawn(tab) == [1, 2, 3, 4] and drawn(tab, ".agreed") == [2, 3]
    expect tab.texts(css(".legend li")).has("Agreed baseline")
    tab.click("From the baseline")
    expect drawn(tab) == [3, 4] and drawn(tab, ".agreed") == [3]

    tab.visit("/")
    expect tab.count(css(".small-dot")) == 4 and tab.count(css(".promise.agreed")) == 2
  })
}

test "a year that was corrected a day late can be left out of the pace and the chart" {
  play(() => {
    atlas = atlas_promising([("2027-03-01", "2036-04-10"), ("2027-03-02", "2027-04-10")], agreed: 2)
    promise(atlas, [("2027-03-09", "2027-04-12")])
    tab = signed_in("eve").open_tab("/projects/{atlas}")
    expect tab.texts(css("hgroup .badge")) == ["Slipping"] and figures(tab)[0] == "Apr 10, 2036"
    expect figures(tab)[6..9] == ["+2.0 days", "over 7 days", "Apr 26, 2027"]
    expect drawn(tab) == [1, 2, 3] and tab.texts(css(".tick-up")).has("Jan 2036")

    // Counting from March 1, the forecasts are (1, 40) and (8, 42), and lead to day 56. With its
    // margins the chart runs from -3 to 60 across, and from 34 to 62 up.
    tab.click("From the baseline")
    expect drawn(tab) == [2, 3] and line(tab, "promises") == "6.35,78.57 17.46,71.43"
    expect tab.texts(css(".tick-up")) == ["Apr 5", "Apr 12", "Apr 19", "Apr 26"]
    expect tab.count(css(".log tbody tr")) == 3
    tab.click("Forecast 2")
    expect tab.is_visible("Forecast 2 of 3") and drawn(tab) == [2, 3]

    if each(false, true) { tab.reload() } else { tab.click("All") }
    expect drawn(tab) == [1, 2, 3]
  })
}

test "with none agreed, the chart can be limited only if a forecast was replaced on the first day" {
  play(() => {
    ann = invited("ann")
    atlas = started(ann, "Atlas")
    promise(atlas, [("2027-03-01", "2036-04-10")])
    tab = ann.open_tab("/projects/{atlas}")
    expect not tab.is_visible("From the baseline")

    promise(atlas, [("2027-03-01", "2027-04-10")])
    tab.reload()
    tab.click("From the baseline")
    expect drawn(tab) == [2]
      and drawn(tab, ".agreed") == []
      and not tab.is_visible("Agreed baseline")
  })
}
