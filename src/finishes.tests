// The words and the color of a project's finish, in each place that shows one.
import calls { Seen }
import test_tabs { BrowserTab, css }
import server/scenarios { becomes_true }
import ./helpers/accounts { invited, signed_in }
import ./helpers/reading { cells_under, column, everywhere, figure, shown_on }
import ./helpers/steps { asking, atlas_promising, forecast, promise, started, wait_until }
import ./main { play }
import ./projects

with scenarios, test_tabs

test "a finish that's off the calendar says so, except in the table" {
  set_time_limit(2m)
  play(() => {
    atlas = atlas_promising([("2027-03-01", "2036-03-02"), ("2030-03-01", "2039-03-02")])
    expect shown_on("2030-03-01", atlas) == everywhere(
      ["Slipping", "+6.9 days", "After the year 9999"],
      ["Slipping: 1"],
      in_table: "None",
    )

    tab = signed_in("eve").open_tab("/projects/{atlas}")
    expect figure(tab, "At this pace") == ["After the year 9999", "Barely getting closer"]
    expect tab.texts(css(".verdict")) == [
      "The date has moved 1,095 days later in 1,096 days. At this pace it would finish after the year 9999.",
    ]
  })
}

test "the table sorts and searches by a finish's day, and those with none go last" {
  play(() => {
    (ann, _) = (invited("ann"), invited("eve", :executive))
    ids = ["Atlas", "Beacon", "Comet", "Delta"].map(name => started(ann, name))
    for (day, finishes) in [
      ("2027-03-01", ["2027-04-10", "2027-04-30", "2027-05-31", "2027-04-30"]),
      ("2027-03-08", ["2027-04-10", "2027-05-07", "2027-05-31", "2027-05-01"]),
    ] {
      for i, finish in finishes { promise(ids[i], [(day, finish)]) }
    }

    wait_until("2027-04-12")
    tab = signed_in("eve").open_tab("/?show=rows")
    expect column(tab, "Project") == ["Beacon", "Atlas", "Delta", "Comet"]
    expect column(tab, "At this pace")
      == ["None", "Needs a new forecast", "May 10, 2027", "May 31, 2027"]
    tab.click("At this pace")
    expect column(tab, "Project") == ["Delta", "Comet", "Beacon", "Atlas"]
    tab.click("At this pace")
    expect column(tab, "Project") == ["Comet", "Delta", "Beacon", "Atlas"]
    tab.type(css("input[type=search]"), "May 10")
    expect becomes_true(5s, () => column(tab, "Project") == ["Delta"])
  })
}

// ## Colors

// A figure has the color of the nearest tone around it, and only a plain one is put inside another.
const amber = ".figure:is(.tone-warning, .tone-warning *):not(.tone-plain, .tone-plain *)"

test "in the table, a finish that has passed is amber under both paces, and a day has no color" {
  play(() => {
    atlas = atlas_promising([("2027-03-01", "2027-04-10"), ("2027-03-08", "2027-04-10")])
    wait_until("2027-04-05")
    forecast(signed_in("ann"), atlas, "2027-04-10")
    headings = ["At this pace", "At the recent pace"]

    wait_until("2027-04-10")
    tab = signed_in("admin").open_tab("/?show=rows")
    expect headings.flat_map(heading => column(tab, heading)) == ["Apr 10, 2027", "Apr 10, 2027"]
    expect tab.count(css("td .figure:not(.tone-plain)")) == 0
    tab.close()

    wait_until("2027-04-12")
    later = signed_in("admin").open_tab("/?show=rows")
    expect headings.flat_map(heading => later.texts(css("{cells_under(later, heading)} {amber}")))
      == ["Needs a new forecast", "Needs a new forecast"]
  })
}

// This finds the words in all that a screen shows, so it covers a place that's added later.
fn expect_amber_wherever_said(tab: BrowserTab) {
  said = tab.screen().split_text("Needs a new forecast").list().size - 1
  expect said > 0 and tab.count(css(amber, text: "Needs a new forecast")) == said
}

test "whether it held, gained or slipped, every screen that asks for a new forecast does so in amber" {
  set_time_limit(2m)
  play(() => {
    atlas = atlas_promising([("2027-03-01", "2027-04-10"), ("2027-03-08", "2027-04-10")])
    promise(atlas, [("2027-04-05", each("2027-04-10", "2027-04-06", "2027-04-12"))])
    _ = signed_in("ann").send(asking(atlas, 2))
    wait_until("2027-04-20")
    tab = signed_in("admin").open_tab("/")
    for path in [Text("/"), "/?show=rows", "/projects/{atlas}"] {
      tab.visit(path)
      expect_amber_wherever_said(tab)
    }

    tab.click("Review the request")
    expect_amber_wherever_said(tab)
  })
}

test "the preview of an agreement gives a day no color, and goes once the request has lapsed" {
  play(() => {
    atlas = atlas_promising([
      ("2027-03-01", "2027-06-30"), ("2027-04-12", "2027-08-04"), ("2027-05-24", "2027-08-10"),
    ])
    ann = signed_in("ann")
    _ = ann.send(asking(atlas, 2))
    tab = signed_in("eve").open_tab("/projects/{atlas}")
    tab.click("Review the request")
    expect tab.texts(css(".preview :is(.badge, p)")) == ["Slipping", "At this pace: Aug 23, 2027"]
    expect tab.count(css(".preview p [class], .preview p[class]")) == 0

    ann.send(Server.projects.deliver(atlas, Seen.of(0)))
    ended = "This request has since been decided, or has lapsed."
    expect becomes_true(15s, () => tab.has_text(css("dialog"), ended))
    expect tab.count(css(".preview")) == 0
  })
}

test "a project that needed a new forecast is no longer amber once it's delivered" {
  play(() => {
    atlas = atlas_promising([("2027-03-01", "2027-04-10"), ("2027-03-08", "2027-04-10")])
    wait_until("2027-04-12")
    ann = signed_in("ann")
    tab = ann.open_tab("/projects/{atlas}")
    expect_amber_wherever_said(tab)

    ann.send(Server.projects.deliver(atlas, Seen.of(0)))
    tab.reload()
    expect figure(tab, "Last promised")[0] == "Apr 10, 2027"
    expect figure(tab, "Delivered")[0] == "Apr 12, 2027"
    expect tab.texts(css("hgroup .badge.primary")) == ["Delivered"]
    expect tab.texts(css(".stats .tone-primary .figure")) == ["Apr 12, 2027"]

    tab.visit("/?show=rows")
    expect column(tab, "At this pace") == ["None"]
    expect tab.count(css("tbody :is(.warning, .tone-warning)")) == 0
  })
}
