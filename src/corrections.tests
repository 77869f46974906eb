// Forecasts that are corrected, on a project's first day and on a later one.
import calls { Seen }
import test_tabs { css }
import server/scenarios { TestClient, wait }
import ./helpers/accounts { invited, signed_in }
import ./helpers/reading { column, everywhere, figures, no_closer_at, shown_on, with_no_pace }
import ./helpers/steps { forecast, started, wait_until, week }
import ./main { play }
import ./projects

with scenarios, test_tabs

test "a mistyped year that's corrected at once doesn't hide a later slip" {
  play(() => {
    ann = invited("ann")
    atlas = started(ann, "Atlas")
    forecast(ann, atlas, "2036-04-10")
    forecast(ann, atlas, "2027-04-10")
    first_day = ann.open_tab("/projects/{atlas}")
    expect first_day.texts(css("hgroup .badge")) == ["Too early to tell"]
    expect figures(first_day)[..4]
      == ["Apr 10, 2027", "on Mar 1, 2027", "Apr 10, 2027", "No change"]
    first_day.close()

    wait(week)
    forecast(ann, atlas, "2027-12-10")
    expect shown_on("2027-03-08", atlas) == no_closer_at("+244.0 days")

    tab = ann.open_tab("/projects/{atlas}")
    expect figures(tab)[..4] == ["Apr 10, 2027", "on Mar 1, 2027", "Dec 10, 2027", "244 days later"]
    expect column(tab, "Promised finish", table: ".log")
      == ["Dec 10, 2027", "Apr 10, 2027", "Apr 10, 2036"]
    expect tab.count(css(".dot")) == 3
  })
}

test "a date that's put back on the first day is where the pace and the delivery are measured from" {
  play(() => {
    ann = invited("ann")
    atlas = started(ann, "Atlas")
    forecast(ann, atlas, "2027-04-01")
    forecast(ann, atlas, "2027-06-01")
    expect shown_on("2027-03-01", atlas) == with_no_pace("Too early to tell", [])

    wait_until("2027-03-29")
    forecast(ann, atlas, "2027-06-05")
    tab = ann.open_tab("/projects/{atlas}")
    expect tab.texts(css("hgroup .badge")) == ["Slipping"]
    expect figures(tab)[4..7] == ["+1.0 days", "over 28 days", "Jun 17, 2027"]
    tab.close()

    wait_until("2027-06-03")
    in_june = signed_in("ann")
    in_june.send(Server.projects.deliver(atlas, Seen.of(0)))
    delivered = in_june.open_tab("/projects/{atlas}")
    expect figures(delivered)[6..] == ["Jun 3, 2027", "2 days later than first promised"]
    expect delivered.texts(css(".verdict"))
      == ["It was first promised for Jun 1, 2027, and was delivered on Jun 3, 2027."]
  })
}

test "after the first day, a date counts as a move until it's corrected" {
  play(() => {
    ann = invited("ann")
    atlas = started(ann, "Atlas")
    forecast(ann, atlas, "2027-04-10")
    wait(24h)
    forecast(ann, atlas, "2027-04-11")
    expect shown_on("2027-03-02", atlas) == no_closer_at("+7.0 days")

    forecast(ann, atlas, "2027-04-10")
    expect shown_on("2027-03-02", atlas)
      == everywhere(["Holding", "0.0 days", "Apr 10, 2027"], ["Holding or gaining: 1"])
  })
}

// All that's said of a project's pace, on its screen and in the form for its next forecast.
fn said_of(lead: TestClient, id: Str) -> List<Text> {
  tab = lead.open_tab("/projects/{id}?forecasting=true")
  tab.type("Expected finish", "2027-08-01")
  said = tab.texts(css("hgroup .badge, .stats dd, .verdict, .landing, .preview p"))
  tab.close()
  said
}

test "whatever was replaced on its first day, a project reads as if that had never been promised" {
  set_time_limit(2m)
  play(() => {
    ann = invited("ann")
    (corrected, clean) = (started(ann, "Atlas"), started(ann, "Beacon"))
    for slip in each("2036-06-01", "2027-03-01", "2027-06-02 2027-05-31").split(' ') {
      forecast(ann, corrected, slip)
    }

    // The pace is first unknown, then has no recent part, and then has one.
    for (weeks, finish) in [(0, "2027-06-01"), (4, "2027-06-03"), (4, "2027-06-08")] {
      wait(week * weeks)
      lead = signed_in("ann")
      for id in [copy corrected, copy clean] { forecast(lead, id, finish) }
      expect said_of(lead, corrected) == said_of(lead, clean)
    }

    lead = signed_in("ann")
    endings = [corrected, clean].map(id => {
      lead.send(Server.projects.deliver(id, Seen.of(0)))
      lead.open_tab("/projects/{id}").texts(css(".stats dd, .verdict"))
    })

    expect endings[0] == endings[1]
  })
}
