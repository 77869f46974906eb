import test_tabs { css }
import server/scenarios { TestClient, anonymous }
import ./account { joined, signed_in }
import ./main { play }
import ./people { invited }

with scenarios

// Starts a project that this person leads, and returns its id.
pub fn started(lead: TestClient, name: Str) -> Text {
  lead.send(Server.projects.start(Details { name }, none))
}

fn names_seen_by(person: TestClient) -> List<Text> {
  person.send(Server.projects.list()).projects.map(project => project.details.name)
}

test "an executive sees every project, a lead sees their own, and a visitor sees none" {
  play(() => {
    (ann, bo, (eve, _)) = (joined("ann"), joined("bo"), invited("eve", :executive))
    _ = (started(ann, "Atlas"), started(bo, "Beacon"))
    expect names_seen_by(eve) == ["Atlas", "Beacon"]
    expect names_seen_by(ann) == ["Atlas"]
    expect anonymous().send(Server.projects.list()) fails e and e.kind is :signed_out
  })
}

test "only an executive starts a project for someone else, who has to have an account" {
  play(() => {
    (admin, ann, (bo, bo_id)) = (signed_in("admin"), joined("ann"), invited("bo"))
    for_bo = Server.projects.start(Details { name: "Beacon" }, bo_id)
    expect ann.send(for_bo) fails e and e.kind is :forbidden
    _ = admin.send(for_bo)
    expect names_seen_by(bo) == ["Beacon"]

    admin.send(Server.people.set_disabled(bo_id, true))
    expect admin.send(
      Server.projects.start(Details { name: "Comet" }, each(bo_id, "nobody"))
    ) fails e and e.message.contains("no longer has an account")
  })
}

test "an executive starts a project on the page, and chooses its lead" with test_tabs {
  play(() => {
    (ann, ann_id) = invited("ann")
    tab = signed_in("admin").open_tab("/")
    expect tab.is_visible("No projects yet")
    tab.click("New project")
    tab.type("Name", "Atlas")
    tab.type("Lead", ann_id)
    tab.click("Start project")
    expect tab.texts(css("h1")) == ["Atlas"] and tab.is_visible("Led by ann")
    expect names_seen_by(ann) == ["Atlas"]
  })
}
