// The overview, read back against figures that were worked out by hand.
import calls { Seen }
import test_tabs { css }
import server/scenarios { TestClient, becomes_true, wait }
import ./helpers/accounts { invited, invited_with_id, signed_in }
import ./helpers/reading { card_of, column, row_of }
import ./helpers/steps { forecast, promised_weekly, started, week }
import ./main { play }
import ./projects

with scenarios, test_tabs

// Ends on March 15. Ann leads the first three projects, and Bo the rest.
fn six_projects() -> (TestClient, TestClient) {
  (ann, bo) = (invited("ann"), invited("bo"))
  (atlas, beacon, comet) = (started(ann, "Atlas"), started(ann, "Beacon"), started(ann, "Comet"))
  (delta, ember, _) = (started(bo, "Delta"), started(bo, "Ember"), started(bo, "Flint"))
  for id in [copy atlas, copy beacon, copy comet] { forecast(ann, id, "2027-04-30") }
  forecast(bo, delta, "2027-04-30")
  forecast(bo, ember, "2027-03-14")
  wait(week)
  forecast(ann, atlas, "2027-04-30")
  wait(week)
  forecast(ann, beacon, "2027-05-02")
  forecast(ann, comet, "2027-05-07")
  forecast(bo, delta, "2027-05-20")
  (ann, bo)
}

test "an executive sees every project, with the worst first" {
  play(() => {
    _ = six_projects()
    tab = signed_in("admin").open_tab("/")
    expect tab.texts(css(".stats .figure")) == ["1", "1", "2", "1", "1"]
    expect tab.texts(css(".project-card :is(h3, .badge, dd, .flag)")) == [
      "Delta", "Getting no closer", "May 20, 2027", "+10.0 days", "Getting no closer",
      "Ember", "Past its date", "The promised date has passed", "No forecast for 14 days",
      "Mar 14, 2027", "Not known", "Too early to tell",
      "Comet", "Slipping", "May 7, 2027", "+3.5 days", "Jun 29, 2027",
      "Beacon", "Slipping", "May 2, 2027", "+1.0 days", "May 10, 2027",
      "Flint", "No forecast yet",
      "Atlas", "Holding", "Apr 30, 2027", "0.0 days", "Apr 30, 2027",
    ]

    expect tab.count(css(".small-dot")) == 9 and not tab.is_visible("Waiting for you")
    expect tab.attribute(css("{card_of(tab, "Comet")} polyline.trend"), "points")
      == "17.14,82.86 92.86,7.14"
  })
}

test "the table has the same figures, and sorts by them" {
  play(() => {
    _ = six_projects()
    tab = signed_in("admin").open_tab("/")
    tab.click("Table")
    expect tab.texts(css("th")) == [
      "Project", "Lead", "Standing", "Promised", "Slip per week", "At this pace", "Last forecast",
    ]
    expect column(tab, "Project")[..3].flat_map(name => row_of(tab, name)) == [
      "Delta", "bo", "Getting no closer", "May 20, 2027", "+10.0 days", "None", "Mar 15, 2027",
      "Ember", "bo", "Past its date", "Mar 14, 2027", "Not known", "None", "Mar 1, 2027",
      "Comet", "ann", "Slipping", "May 7, 2027", "+3.5 days", "Jun 29, 2027", "Mar 15, 2027",
    ]

    tab.click("Slip per week")
    expect tab.texts(css("tbody a"))[..4] == ["Atlas", "Beacon", "Comet", "Delta"]
  })
}

test "a lead sees their own projects, and which of them are due a forecast" {
  play(() => {
    (ann, bo) = six_projects()
    expect bo.open_tab("/").texts(css(".to-do small"))
      == ["Its promised date has passed.", "It has no forecast yet."]

    tab = ann.open_tab("/")
    expect tab.texts(css("h3")) == ["Comet", "Beacon", "Atlas"]
    expect tab.texts(css(".to-do small")) == ["Its last forecast was 7 days ago."]
    tab.click("Add forecast for Atlas")
    tab.click("Record forecast")
    tab.click("Projects")
    expect not tab.is_visible("Waiting for you")
  })
}

test "a new lead isn't told that the old lead's forecast was theirs" {
  play(() => {
    atlas = promised_weekly(invited("ann"), "Atlas", ["2027-03-03"])
    wait(72h)
    (bo, bo_id) = invited_with_id("bo")
    signed_in("admin").send(Server.projects.hand_over(atlas, Seen.of(0), bo_id))
    expect bo.open_tab("/").texts(css(".to-do small")) == ["Its promised date has passed."]
  })
}

test "whatever is due, a lead who has made no forecast isn't spoken to as if they had" {
  play(() => {
    _ = six_projects()
    wait(each(0h, week, week * 10))
    (admin, (cy, cy_id)) = (signed_in("admin"), invited_with_id("cy"))
    for project in admin.send(Server.projects.list()).projects {
      admin.send(Server.projects.hand_over(project.id, Seen.of(0), cy_id))
    }

    reasons = cy.open_tab("/").texts(css(".to-do small"))
    expect reasons.size >= 3
    expect reasons.filter(reason => reason.lower_ascii().contains("you")) == []
  })
}

test "an executive's open screen follows a new forecast" {
  play(() => {
    ann = invited("ann")
    atlas = promised_weekly(ann, "Atlas", ["2027-04-30", "2027-04-30"])
    tab = signed_in("admin").open_tab("/")
    expect tab.texts(css(".project-card .badge")) == ["Holding"]
    forecast(ann, atlas, "2027-05-07")
    expect becomes_true(15s, () => tab.texts(css(".project-card .badge")) == ["Getting no closer"])
  })
}

test "the totals count a gaining project, and leave out one that's closed" {
  play(() => {
    (admin, ann) = (signed_in("admin"), invited("ann"))
    ids = ["Atlas", "Beacon", "Comet", "Delta", "Ember"].map(name => started(ann, name))
    for id in ids { forecast(ann, id, "2027-03-16") }
    wait(week)
    for i, finish in ["2027-03-16", "2027-03-16", "2027-03-15", "2027-03-17"] {
      forecast(ann, ids[i], finish)
    }

    admin.send(Server.projects.cancel(ids[3], Seen.of(0)))
    wait(week)

    // Comet's date is today, so it hasn't passed. Only Ember has been quiet for over a week.
    tab = admin.open_tab("/")
    expect tab.texts(css(".stats .figure")) == ["0", "0", "0", "3", "1"]
    expect tab.texts(css(".flag")) == ["No forecast for 14 days"]
    tab.click("Table")
    expect column(tab, "Project").last() == "Delta"
    expect row_of(tab, "Delta")
      == ["Delta", "ann", "Canceled", "Mar 17, 2027", "+1.0 days", "None", "Mar 8, 2027"]
  })
}
