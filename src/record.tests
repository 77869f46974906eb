// A project's record of its start, handovers, renames and closings.
import calls { Edit, Seen }
import tasks
import test_tabs { css }
import server/scenarios { kill, move_clock, start, wait }
import ./helpers/accounts { invited, invited_with_id, signed_in }
import ./helpers/reading { cells_under, figures, record_on_screen }
import ./helpers/steps { forecast, rename, started, wait_until }
import ./history { Change }
import ./main { play }
import ./people
import ./projects { Details }

with scenarios, test_tabs

test "two projects whose names are swapped each show their own rename" {
  play(() => {
    ann = invited("ann")
    (first, second) = (started(ann, "Atlas"), started(ann, "Beacon"))
    rename(ann, first, "Atlas", "Beacon")
    rename(ann, second, "Beacon", "Atlas")
    described = Edit.of(Details { name: "Atlas" }, Details { name: "Atlas", description: "Maps" })
    _ = ann.send(Server.projects.describe(second, described))

    begun = "Started, led by ann | Mar 1, 2027 | ann | Before any forecast"
    expect record_on_screen(signed_in("admin"), first)
      == ["Renamed from “Atlas” to “Beacon” | Mar 1, 2027 | ann | Before any forecast", begun]
    expect record_on_screen(signed_in("admin"), second)
      == ["Renamed from “Beacon” to “Atlas” | Mar 1, 2027 | ann | Before any forecast", begun]
  })
}

test "a reopened project still shows that it was delivered" {
  play(() => {
    atlas = started(invited("ann"), "Atlas")
    _ = invited("eve", :executive)
    wait_until("2027-04-05")
    signed_in("ann").send(Server.projects.deliver(atlas, Seen.of(0)))
    wait_until("2027-04-07")
    signed_in("eve").send(Server.projects.reopen(atlas, Seen.of(1)))
    expect record_on_screen(signed_in("eve"), atlas) == [
      "Reopened, after being delivered on Apr 5, 2027 | Apr 7, 2027 | eve | Before any forecast",
      "Marked as delivered | Apr 5, 2027 | ann | Before any forecast",
      "Started, led by ann | Mar 1, 2027 | ann | Before any forecast",
    ]
  })
}

test "handovers show which forecasts they came between, to those who may see the project" {
  play(() => {
    ((ann, ann_id), (bo, bo_id)) = (invited_with_id("ann"), invited_with_id("bo"))
    eve = invited("eve", :executive)
    atlas = started(ann, "Atlas")
    forecast(ann, atlas, "2027-04-10")
    eve.send(Server.projects.hand_over(atlas, Seen.of(0), bo_id))
    forecast(bo, atlas, "2027-04-03")
    eve.send(Server.projects.hand_over(atlas, Seen.of(1), ann_id))
    if each(false, true) {
      kill()
      start([])
    }

    for person in [ann, eve] {
      expect record_on_screen(person, atlas) == [
        "Handed over from bo to ann | Mar 1, 2027 | eve | After forecast 2",
        "Handed over from ann to bo | Mar 1, 2027 | eve | After forecast 1, before 2",
        "Started, led by ann | Mar 1, 2027 | ann | Before any forecast",
      ]
    }

    expect bo.send(Server.history.of(atlas)) fails e and e.kind is :not_found
    expect record_on_screen(bo, atlas) == []
  })
}

test "a cancellation and its reopening are on record, and leave the pace alone" {
  play(() => {
    (admin, (ann, ann_id)) = (signed_in("admin"), invited_with_id("ann"))
    atlas = admin.send(Server.projects.start(Details { name: "Atlas" }, ann_id))
    forecast(ann, atlas, "2027-04-10")
    wait_until("2027-03-08")
    forecast(ann, atlas, "2027-04-11")
    admin.send(Server.projects.cancel(atlas, Seen.of(0)))
    wait_until("2027-03-10")
    admin.send(Server.projects.reopen(atlas, Seen.of(1)))
    expect record_on_screen(ann, atlas) == [
      "Reopened, after being canceled on Mar 8, 2027 | Mar 10, 2027 | Ada | After forecast 2",
      "Canceled | Mar 8, 2027 | Ada | After forecast 2",
      "Started, led by ann | Mar 1, 2027 | Ada | Before any forecast",
    ]

    tab = ann.open_tab("/projects/{atlas}")
    expect figures(tab)[4..7] == ["+1.0 days", "over 7 days", "Apr 17, 2027"]
    expect tab.count(css(".record p")) == 0
  })
}

test "a refused request, and a change to the same name or lead, add nothing" {
  play(() => {
    (admin, (ann, ann_id), (bo, bo_id)) =
      (signed_in("admin"), invited_with_id("ann"), invited_with_id("bo"))
    atlas = started(ann, "Atlas")
    rename(ann, atlas, "Atlas", "Atlas")
    admin.send(Server.projects.hand_over(atlas, Seen.of(0), ann_id))
    expect rename(bo, atlas, "Atlas", "Beacon") fails e and e.kind is :not_found
    expect ann.send(Server.projects.cancel(atlas, Seen.of(1))) fails e and e.kind is :forbidden
    expect admin.send(Server.projects.hand_over(atlas, Seen.of(0), bo_id)) fails e
      and e.code == "changed_elsewhere"
    expect admin.send(Server.history.of(atlas)).record.map(it => it.change) == [:started("ann")]
  })
}

test "an entry keeps the name of an invited lead who is later renamed or withdrawn" {
  play(() => {
    (admin, (ann, ann_id)) = (signed_in("admin"), invited_with_id("ann"))
    atlas = started(ann, "Atlas")
    admin.send(Server.people.invite("Bo", "bo@example.com", :lead))
    bo = admin.send(Server.people.list()).first_where(person => person.is_invited) else never
    admin.send(Server.projects.hand_over(atlas, Seen.of(0), bo.id))
    admin.send(Server.projects.hand_over(atlas, Seen.of(1), ann_id))
    admin.send(
      each(Server.people.invite("Cy", "bo@example.com", :lead), Server.people.withdraw(bo.id))
    )

    expect ann.send(Server.history.of(atlas)).record.map(it => it.change)
      == [:started("ann"), :handed_over("ann", "Bo"), :handed_over("Bo", "ann")]
  })
}

test "an entry has the server's day and goes last, even if that day has gone back" {
  play(() => {
    admin = signed_in("admin")
    wait(24h)
    atlas = started(admin, "Atlas")
    move_clock(-24h)
    admin.send(Server.projects.cancel(atlas, Seen.of(0)))
    expect record_on_screen(admin, atlas) == [
      "Canceled | Mar 1, 2027 | Ada | Before any forecast",
      "Started, led by Ada | Mar 2, 2027 | Ada | Before any forecast",
    ]
  })
}

test "of changes that are made at once, the record has just those that were accepted" {
  play(() => {
    (admin, ann, (_, bo_id)) = (signed_in("admin"), invited("ann"), invited_with_id("bo"))
    atlas = started(ann, "Atlas")
    renaming = Edit.of(Details { name: "Atlas" }, Details { name: "Apollo" })
    changes: List<Change> = [:renamed("Atlas", "Apollo"), :delivered, :handed_over("ann", "bo")]
    simulate(only: [], () => {
      statuses = tasks.map_index(3, i => match i {
        0 => ann.post_call(Server.projects.describe(atlas, renaming)).status()
        1 => ann.post_call(Server.projects.deliver(atlas, Seen.of(0))).status()
        else => admin.post_call(Server.projects.hand_over(atlas, Seen.of(0), bo_id)).status()
      })

      recorded = admin.send(Server.history.of(atlas)).record.map(it => it.change)
      expect (statuses[1] == 200) != (statuses[2] == 200)
      expect recorded.size == 1 + statuses.count(status => status == 200)
      for i, change in changes { expect recorded.has(change) == (statuses[i] == 200) }
    })
  })
}

test "on a phone too, the log has the numbers that the record refers to" {
  play(() => {
    ann = invited("ann")
    atlas = started(ann, "Atlas")
    for finish in ["2027-04-10", "2027-04-11"] { forecast(ann, atlas, finish) }
    tab = ann.open_tab("/projects/{atlas}")
    numbers = cells_under(tab, "No.", table: ".log")
    tab.resize(390, 800)
    expect tab.bounding_boxes(css(numbers)).count(box => box.height > 0.0) == 2
  })
}

test "the longest names don't push an entry's day or author out of sight" {
  play(() => {
    ann = invited("ann", shown_as: "W".repeat(100))
    atlas = started(ann, "M".repeat(80))
    rename(ann, atlas, "M".repeat(80), "W".repeat(80))
    tab = ann.open_tab("/projects/{atlas}")
    for width in [360, 800, 1_280] {
      tab.resize(width, 800)
      cells = tab.bounding_boxes(css(".record td"))
      expect cells.size == 8 and cells.all(cell => cell.x + cell.width <= F64(width))
    }
  })
}
