// Forecasts that are corrected, on a project's first day and on a later one.
import test_tabs { css }
import server/scenarios { wait }
import ./account { joined }
import ./forecasts { forecast, week }
import ./history { figures }
import ./main { play }
import ./passed_dates { everywhere, shown_on }
import ./projects { started }

with scenarios, test_tabs

test "a mistyped year that's corrected at once doesn't hide a later slip" {
  play(() => {
    ann = joined("ann")
    atlas = started(ann, "Atlas")
    forecast(ann, atlas, "2036-04-10")
    forecast(ann, atlas, "2027-04-10")
    wait(week)
    forecast(ann, atlas, "2027-12-10")
    expect shown_on("2027-03-08", atlas) == everywhere(
      ["Getting no closer", "+244.0 days", "Getting no closer"],
      ["Getting no closer: 1"],
      in_table: "None",
    )

    tab = ann.open_tab("/projects/{atlas}")
    expect figures(tab)[..4] == ["Apr 10, 2027", "on Mar 1, 2027", "Dec 10, 2027", "244 days later"]
    expect tab.texts(css(".log td:nth-child(3)"))
      == ["Dec 10, 2027", "Apr 10, 2027", "Apr 10, 2036"]
    expect tab.count(css(".dot")) == 3
  })
}
