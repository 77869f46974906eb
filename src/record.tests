// A project's record of its start, handovers, renames and closings.
import calls { Edit, Seen }
import test_tabs { css }
import server/scenarios { TestClient }
import ./account { joined, signed_in }
import ./main { play }
import ./passed_dates { wait_until }
import ./people { invited }
import ./projects { Details, started }
import ./state { ProjectName }

with scenarios, test_tabs

pub fn rename(person: TestClient, id: Str, from: ProjectName, to: ProjectName) {
  _ = person.send(
    Server.projects.describe(id, Edit.of(Details { name: from }, Details { name: to }))
  )
}

// The rows of the record on a project's screen, newest first.
pub fn record_on_screen(person: TestClient, id: Str) -> List<Text> {
  tab = person.open_tab("/projects/{id}")
  rows = tab.texts(css(".record tbody td")).chunks(4).map(cells => cells.join(" | "))
  tab.close()
  rows
}

test "two projects whose names are swapped each show their own rename" {
  play(() => {
    ann = joined("ann")
    (first, second) = (started(ann, "Atlas"), started(ann, "Beacon"))
    rename(ann, first, "Atlas", "Beacon")
    rename(ann, second, "Beacon", "Atlas")
    described = Edit.of(Details { name: "Atlas" }, Details { name: "Atlas", description: "Maps" })
    _ = ann.send(Server.projects.describe(second, described))

    start = "Started, led by ann | Mar 1, 2027 | ann | Before any forecast"
    expect record_on_screen(signed_in("admin"), first)
      == ["Renamed from “Atlas” to “Beacon” | Mar 1, 2027 | ann | Before any forecast", start]
    expect record_on_screen(signed_in("admin"), second)
      == ["Renamed from “Beacon” to “Atlas” | Mar 1, 2027 | ann | Before any forecast", start]
  })
}

test "a reopened project still shows that it was delivered" {
  play(() => {
    atlas = started(joined("ann"), "Atlas")
    _ = invited("eve", :executive)
    wait_until("2027-04-05")
    signed_in("ann").send(Server.projects.deliver(atlas, Seen.of(0)))
    wait_until("2027-04-07")
    signed_in("eve").send(Server.projects.reopen(atlas, Seen.of(1)))
    expect record_on_screen(signed_in("eve"), atlas) == [
      "Reopened, after being delivered on Apr 5, 2027 | Apr 7, 2027 | eve | Before any forecast",
      "Marked as delivered | Apr 5, 2027 | ann | Before any forecast",
      "Started, led by ann | Mar 1, 2027 | ann | Before any forecast",
    ]
  })
}
