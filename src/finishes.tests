// The words and the color of a project's finish, in each place that shows one.
import test_tabs { BrowserTab, css }
import server/scenarios
import ./helpers/accounts { signed_in }
import ./helpers/reading { cells_under, column }
import ./helpers/steps { asking, atlas_promising, forecast, promise, wait_until }
import ./main { play }

with scenarios, test_tabs

// A figure has the color of the nearest tone around it, and only a plain one is put inside another.
const amber = ".figure:is(.tone-warning, .tone-warning *):not(.tone-plain, .tone-plain *)"

test "in the table, a finish that has passed is amber under both paces, and a day has no color" {
  play(() => {
    atlas = atlas_promising([("2027-03-01", "2027-04-10"), ("2027-03-08", "2027-04-10")])
    wait_until("2027-04-05")
    forecast(signed_in("ann"), atlas, "2027-04-10")
    headings = ["At this pace", "At the recent pace"]

    wait_until("2027-04-10")
    tab = signed_in("admin").open_tab("/?show=rows")
    expect headings.flat_map(heading => column(tab, heading)) == ["Apr 10, 2027", "Apr 10, 2027"]
    expect tab.count(css("td .figure:not(.tone-plain)")) == 0
    tab.close()

    wait_until("2027-04-12")
    later = signed_in("admin").open_tab("/?show=rows")
    expect headings.flat_map(heading => later.texts(css("{cells_under(later, heading)} {amber}")))
      == ["Needs a new forecast", "Needs a new forecast"]
  })
}

// This finds the words in all that a screen shows, so it covers a place that's added later.
fn expect_amber_wherever_said(tab: BrowserTab) {
  said = tab.screen().split_text("Needs a new forecast").list().size - 1
  expect said > 0 and tab.count(css(amber, text: "Needs a new forecast")) == said
}

test "whether it held, gained or slipped, every screen that asks for a new forecast does so in amber" {
  set_time_limit(2m)
  play(() => {
    atlas = atlas_promising([("2027-03-01", "2027-04-10"), ("2027-03-08", "2027-04-10")])
    promise(atlas, [("2027-04-05", each("2027-04-10", "2027-04-06", "2027-04-12"))])
    _ = signed_in("ann").send(asking(atlas, 2))
    wait_until("2027-04-20")
    tab = signed_in("admin").open_tab("/")
    for path in [Text("/"), "/?show=rows", "/projects/{atlas}"] {
      tab.visit(path)
      expect_amber_wherever_said(tab)
    }

    tab.click("Review the request")
    expect_amber_wherever_said(tab)
  })
}
