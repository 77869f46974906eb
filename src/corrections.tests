// Forecasts that are corrected, on a project's first day and on a later one.
import calls { Seen }
import test_tabs { css }
import server/scenarios { TestClient, wait }
import ./account { joined, signed_in }
import ./forecasts { forecast, week }
import ./history { figures }
import ./main { play }
import ./passed_dates { everywhere, shown_on }
import ./projects { started }

with scenarios, test_tabs

test "a mistyped year that's corrected at once doesn't hide a later slip" {
  play(() => {
    ann = joined("ann")
    atlas = started(ann, "Atlas")
    forecast(ann, atlas, "2036-04-10")
    forecast(ann, atlas, "2027-04-10")
    wait(week)
    forecast(ann, atlas, "2027-12-10")
    expect shown_on("2027-03-08", atlas) == everywhere(
      ["Getting no closer", "+244.0 days", "Getting no closer"],
      ["Getting no closer: 1"],
      in_table: "None",
    )

    tab = ann.open_tab("/projects/{atlas}")
    expect figures(tab)[..4] == ["Apr 10, 2027", "on Mar 1, 2027", "Dec 10, 2027", "244 days later"]
    expect tab.texts(css(".log td:nth-child(3)"))
      == ["Dec 10, 2027", "Apr 10, 2027", "Apr 10, 2036"]
    expect tab.count(css(".dot")) == 3
  })
}

// All that's said of a project's pace, on its screen and in the form for its next forecast.
fn said_of(lead: TestClient, id: Str) -> List<Text> {
  tab = lead.open_tab("/projects/{id}?forecasting=true")
  tab.type("Expected finish", "2027-08-01")
  said = tab.texts(css("hgroup .badge, .stats dd, .verdict, .landing, .preview p"))
  tab.close()
  said
}

test "whatever was replaced on its first day, a project reads as if that had never been promised" {
  set_time_limit(2m)
  play(() => {
    ann = joined("ann")
    (corrected, clean) = (started(ann, "Atlas"), started(ann, "Beacon"))
    for slip in each("2036-06-01", "2027-03-01", "2027-06-02 2027-05-31").split(' ') {
      forecast(ann, corrected, slip)
    }

    // The pace is first unknown, then has no recent part, and then has one.
    for (weeks, finish) in [(0, "2027-06-01"), (4, "2027-06-03"), (4, "2027-06-08")] {
      wait(week * weeks)
      lead = signed_in("ann")
      for id in [copy corrected, copy clean] { forecast(lead, id, finish) }
      expect said_of(lead, corrected) == said_of(lead, clean)
    }

    lead = signed_in("ann")
    endings = [corrected, clean].map(id => {
      lead.send(Server.projects.deliver(id, Seen.of(0)))
      lead.open_tab("/projects/{id}").texts(css(".stats dd, .verdict"))
    })

    expect endings[0] == endings[1]
  })
}
