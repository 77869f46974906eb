// Where a project stands if its latest forecast is from the day of its agreed baseline.
import test_tabs { css }
import server/scenarios
import ./helpers/accounts { invited, signed_in }
import ./helpers/reading { column, no_closer_at, overdue, shown_on, with_no_pace }
import ./helpers/steps { asking, atlas_promising, promise, started }
import ./main { play }

with scenarios, test_tabs

// On May 31, Ann promises July 7.
const july_7: List<(Str, Str)> = [("2027-03-01", "2027-06-30"), ("2027-05-31", "2027-07-07")]

test "a slip on the baseline's day is slipping, with no pace, until its date has passed" {
  play(() => {
    atlas = atlas_promising(july_7 + [("2027-05-31", "2027-09-07")], agreed: 2)
    expect shown_on("2027-05-31", atlas) == with_no_pace("Slipping", ["Slipping: 1"])
    for day in ["2027-08-31", "2027-09-07"] {
      expect shown_on(day, atlas) == with_no_pace("Slipping", ["Slipping: 1", overdue])
    }

    expect shown_on("2027-09-08", atlas)
      == with_no_pace("Past its date", ["Past its date: 1", overdue])
  })
}

test "repeating that date a week later gives it a pace" {
  play(() => {
    atlas = atlas_promising(july_7 + [("2027-05-31", "2027-09-07")], agreed: 2)
    promise(atlas, [("2027-06-07", "2027-09-07")])
    expect shown_on("2027-06-07", atlas) == no_closer_at("+62.0 days")
  })
}

test "one day later than the baseline is slipping, no later is too early, and no closer wins" {
  play(() => {
    (finish, expected) = each(
      ("2027-07-08", with_no_pace("Slipping", ["Slipping: 1"])),
      ("2027-07-07", with_no_pace("Too early to tell", [])),
      ("2027-07-01", with_no_pace("Too early to tell", [])),
      ("2027-10-15", no_closer_at("+8.2 days")),
    )
    atlas = atlas_promising(july_7 + [("2027-05-31", finish)], agreed: 2)
    expect shown_on("2027-05-31", atlas) == expected
  })
}

test "an executive sees the slip before agreeing, and it's listed after those with a pace" {
  play(() => {
    (ann, eve) = (invited("ann"), invited("eve", :executive))
    (atlas, beacon, comet) = (started(ann, "Atlas"), started(ann, "Beacon"), started(ann, "Comet"))
    for id in [atlas, beacon] { promise(id, [("2027-03-01", "2027-06-30")]) }
    promise(atlas, [("2027-05-31", "2027-07-07"), ("2027-05-31", "2027-09-07")])
    promise(beacon, [("2027-05-31", "2027-07-01")])
    promise(comet, [("2027-05-31", "2027-07-01")])
    _ = signed_in("ann").send(asking(atlas, 2))

    tab = signed_in("eve").open_tab("/projects/{atlas}")
    tab.click("Review the request")
    expect tab.texts(css(".preview :is(.badge, p)"))
      == ["Slipping", "At this pace: Too early to tell"]
    tab.click("Agree")

    tab.visit("/")
    expect tab.texts(css("h3")) == ["Beacon", "Atlas", "Comet"]
    expect tab.texts(css(".stats .figure")) == ["0", "0", "2", "0", "0"]
    tab.click("Table")
    tab.click(css("button:not(th *)", text: "Standing"))
    tab.click(css("label", showing: "Slipping"))
    expect column(tab, "Project") == ["Beacon", "Atlas"]
    expect column(tab, "Standing") == ["Slipping", "Slipping"]
    expect column(tab, "Slip per week") == ["+0.1 days", "Not known"]
  })
}
