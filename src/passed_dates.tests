// What every screen shows as the days go by and a lead says nothing.
import calls { Seen }
import test_tabs { css }
import server/scenarios { wait }
import ./helpers/accounts { invited, signed_in }
import ./helpers/reading {
  everywhere, figures, no_closer_at, overdue, shown_on, totals, with_no_pace,
}
import ./helpers/steps { atlas_promising, forecast, promised_weekly, started, wait_until, week }
import ./main { play }
import ./projects

with scenarios, test_tabs

// The first forecast of most of these projects.
const april_10 = ("2027-03-01", "2027-04-10")

test "a date that held is past the day after, until the lead gives a new one" {
  play(() => {
    atlas = atlas_promising([april_10, ("2027-03-08", "2027-04-10")])
    expect shown_on("2027-04-10", atlas)
      == everywhere(["Holding", "0.0 days", "Apr 10, 2027"], ["Holding or gaining: 1", overdue])
    expect shown_on("2027-04-11", atlas) == everywhere(
      ["Past its date", "0.0 days", "Needs a new forecast"],
      ["Past its date: 1", overdue],
    )

    wait_until("2027-04-12")
    forecast(signed_in("ann"), atlas, "2027-04-24")
    expect shown_on("2027-04-12", atlas)
      == everywhere(["Slipping", "+2.3 days", "Apr 30, 2027"], ["Slipping: 1"])
  })
}

test "a canceled project isn't past its date, until it's reopened" {
  play(() => {
    atlas = atlas_promising([april_10, ("2027-03-08", "2027-04-10")])
    wait_until("2027-04-11")
    admin = signed_in("admin")
    admin.send(Server.projects.cancel(atlas, Seen.of(0)))
    expect shown_on("2027-04-11", atlas)
      == everywhere(["Canceled", "0.0 days", "Apr 11, 2027"], [], in_table: "None")

    admin.send(Server.projects.reopen(atlas, Seen.of(1)))
    expect shown_on("2027-04-11", atlas) == everywhere(
      ["Past its date", "0.0 days", "Needs a new forecast"],
      ["Past its date: 1", overdue],
    )
  })
}

test "a slipping project that's past its date keeps its projected finish until that passes too" {
  play(() => {
    atlas = atlas_promising([april_10, ("2027-03-08", "2027-04-11")])
    expect shown_on("2027-04-11", atlas)
      == everywhere(["Slipping", "+1.0 days", "Apr 17, 2027"], ["Slipping: 1", overdue])
    for day in ["2027-04-12", "2027-04-17"] {
      expect shown_on(day, atlas)
        == everywhere(["Past its date", "+1.0 days", "Apr 17, 2027"], ["Past its date: 1", overdue])
    }

    expect shown_on("2027-04-18", atlas) == everywhere(
      ["Past its date", "+1.0 days", "Needs a new forecast"],
      ["Past its date: 1", overdue],
    )
  })
}

test "a gaining project needs a new forecast before it's past its date" {
  play(() => {
    atlas = atlas_promising([april_10, ("2027-03-08", "2027-04-03")])
    expect shown_on("2027-03-21", atlas)
      == everywhere(["Gaining", "−7.0 days", "Mar 21, 2027"], ["Holding or gaining: 1", overdue])
    expect shown_on("2027-03-22", atlas) == everywhere(
      ["Gaining", "−7.0 days", "Needs a new forecast"],
      ["Holding or gaining: 1", overdue],
    )
    expect shown_on("2027-04-04", atlas) == everywhere(
      ["Past its date", "−7.0 days", "Needs a new forecast"],
      ["Past its date: 1", overdue],
    )
  })
}

test "a date that held and has passed isn't said to agree with the pace" {
  play(() => {
    atlas = atlas_promising([april_10, ("2027-03-08", "2027-04-10")])
    wait_until("2027-05-31")
    tab = signed_in("admin").open_tab("/projects/{atlas}")
    expect tab.texts(css(".verdict"))
      == ["The date is where it began, but has passed, so the project needs a new forecast."]

    expect tab.count(css(".landing, polyline.trend, .tone-success")) == 0
  })
}

test "a project is still getting no closer once its date has passed" {
  play(() => {
    atlas = atlas_promising([april_10, ("2027-03-08", "2027-04-17")])
    expect shown_on("2027-04-18", atlas) == no_closer_at("+7.0 days", other_totals: [overdue])
  })
}

test "a project with one forecast can be past its date, and still has no pace" {
  play(() => {
    atlas = promised_weekly(invited("ann"), "Atlas", ["2027-03-14"])
    expect shown_on("2027-03-15", atlas)
      == with_no_pace("Past its date", ["Past its date: 1", overdue])
  })
}

test "a projected finish that has passed is in no sentence or chart, and nothing of it is green" {
  play(() => {
    atlas = atlas_promising([april_10, ("2027-03-08", "2027-04-03")])
    wait_until("2027-03-21")
    tab = signed_in("admin").open_tab("/projects/{atlas}")
    expect tab.texts(css(".landing")) == ["Mar 21, 2027"] and tab.count(css("polyline.trend")) == 1
    expect tab.count(css(".tone-success :is(.figure, .key.trend)")) == 2
    tab.close()

    wait_until("2027-03-22")
    later = signed_in("admin").open_tab("/projects/{atlas}")
    sentence = "The date has moved 7 days earlier in 7 days. The finish that this pace led to has passed, so the project needs a new forecast."
    expect later.texts(css(".verdict")) == [sentence]
    expect figures(later)[6..] == ["Needs a new forecast", "The projected finish has passed"]
    for path in [Text("/"), "/projects/{atlas}"] {
      later.visit(path)
      expect later.attribute(css(".plot svg"), "aria-label") == sentence
      expect later.count(css(".landing, polyline.trend")) == 0
      expect later.count(css(".tone-success .figure", text: "Needs a new forecast")) == 0
      expect later.count(css(".tone-success .key.trend")) == 0
      expect later.texts(css(".badge.success")) == ["Gaining"]
    }
  })
}

test "those past their date are red, come after those getting no closer, and can be filtered" {
  play(() => {
    ann = invited("ann")
    ids = ["Atlas", "Beacon", "Comet", "Delta"].map(name => started(ann, name))
    for i, finish in ["2027-04-10", "2027-04-10", "2027-05-10", "2027-04-10"] {
      forecast(ann, ids[i], finish)
    }

    wait(week)
    for i, finish in ["2027-04-10", "2027-04-17", "2027-05-15", "2027-04-11"] {
      forecast(ann, ids[i], finish)
    }

    wait_until("2027-04-18")
    tab = signed_in("admin").open_tab("/")
    expect tab.texts(css("h3")) == ["Beacon", "Delta", "Atlas", "Comet"]
    expect totals(tab)
      == ["Getting no closer: 1", "Past its date: 2", "Slipping: 1", "Forecast overdue: 4"]
    expect tab.texts(css(".stats .tone-danger dt")) == ["Getting no closer", "Past its date"]
    in_red: List<Text> = ["Getting no closer", "Past its date", "Past its date"]
    expect tab.texts(css(".badge.danger")) == in_red

    tab.click("Table")
    expect tab.texts(css("tbody a")) == ["Beacon", "Delta", "Atlas", "Comet"]
    expect tab.texts(css(".badge.danger")) == in_red
    tab.click(css("button:not(th *)", text: "Standing"))
    tab.click(css("label", showing: "Past its date"))
    expect tab.texts(css("tbody a")) == ["Delta", "Atlas"]

    tab.visit("/projects/{ids[0]}")
    expect tab.texts(css(".badge.danger")) == ["Past its date"]
  })
}

test "a screen that's left open overnight sees the date pass" {
  play(() => {
    atlas = atlas_promising([april_10, ("2027-03-08", "2027-04-10")])
    wait_until("2027-04-10")
    wait(14h + 50m)
    tab = signed_in("admin").open_tab(each("/", "/?show=rows", "/projects/{atlas}"))
    expect tab.is_visible("Holding")
    wait(11m)
    expect tab.texts(css("main .badge")) == ["Past its date"]
    expect tab.is_visible("Needs a new forecast")
  })
}
