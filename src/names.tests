// No invitation gives someone a name that's taken, since the log shows people by their names.
import tasks
import test_tabs { css }
import server/scenarios { TestClient, anonymous, checkpoint, start, wait }
import ./account
import ./helpers/accounts { invited, invited_with_id, mailed_code, signed_in }
import ./main { play }
import ./people
import ./reset

with scenarios

const taken = "Another account already has that name. Add something to tell them apart."

fn invite(staff: TestClient, name: Str, mailbox: Str) {
  staff.send(Server.people.invite(name, "{mailbox}@example.com", :lead))
}

fn names(staff: TestClient) -> List<Text> { staff.send(Server.people.list()).map(it => it.name) }

test "an executive can't invite their own second address under a lead's name" {
  play(() => {
    (_, eve) = (invited("ann", shown_as: "Ann"), invited("eve", :executive))
    since = checkpoint()
    expect invite(eve, " ANN ", "eve2") fails e and e.message == taken
    wait(1m)
    expect names(eve) == ["Ada", "Ann", "eve"] and since.outgoing_calls("MAIL").is_empty()
  })
}

test "a disabled account and a waiting invitation keep their names, until that's withdrawn" {
  play(() => {
    ((_, ann_id), eve) = (invited_with_id("ann", shown_as: "Ann"), invited("eve", :executive))
    eve.send(Server.people.set_disabled(ann_id, true))
    expect invite(eve, " ANN ", "eve2") fails e and e.message == taken
    invite(eve, "Ann B", "eve2")
    invite(eve, "Ann B", "eve2")
    expect invite(eve, "ann  b", "eve3") fails e and e.message == taken
    expect names(eve) == ["Ada", "Ann", "eve", "Ann B"]

    eve.send(Server.people.withdraw(eve.send(Server.people.list())[3].id))
    invite(eve, "ann  b", "eve3")
  })
}

test "sending an invitation again under a name that's taken leaves the first one as it was" {
  play(() => {
    (admin, since) = (signed_in("admin"), checkpoint())
    invite(admin, "Bo", "bo")
    code = mailed_code("bo", since)
    expect invite(admin, "Ada", "bo") fails e and e.message == taken
    anonymous().send(Server.reset.set_password(code, "a-password"))
    expect signed_in("bo").send(Server.account.my_name()) == "Bo"
  })
}

test "case and spaces are ignored beyond ASCII too, but a name that only looks alike is allowed" {
  play(() => {
    admin = signed_in("admin")
    invite(admin, "Zoë Ray", "zoe")
    for same in ["ZOË RAY", "Zoe\u{308} Ray", "\u{a0}Zoë\u{a0}Ray\n", "Zoë\t\u{3000}Ray"] {
      expect invite(admin, same, "other") fails e and e.message == taken
    }

    for i, alike in ["Zoe Ray", "ZoëRay", "Z\u{43e}ë Ray"] { invite(admin, alike, "other{i}") }
  })
}

test "of three invitations that are sent at once under one name, one is accepted" {
  play(() => {
    admin = signed_in("admin")
    simulate(only: [], () => {
      replies = tasks.map_index(3, i => {
        admin.post_call(Server.people.invite("Bo", "bo{i}@example.com", :lead))
      })

      expect replies.count(reply => reply.status() == 200) == 1
      expect replies.count(reply => reply.contains(taken)) == 2
      expect names(admin) == ["Ada", "Bo"]
    })
  })
}

test "an admin who is locked out can still be replaced through the settings, under the same name" {
  play(() => {
    start(["ADMIN_EMAIL=ada@example.com"])
    expect names(signed_in("ada")) == ["Ada", "Ada"]
  })
}

test "the form says that a name is taken, and keeps what was typed" with test_tabs {
  play(() => {
    tab = signed_in("admin").open_tab("/people")
    tab.type("Their name", "ada")
    tab.type("Their email", "bo@example.com")
    tab.click("Invite")
    expect tab.is_visible(taken) and tab.count(css(".people li")) == 1
    expect tab.value("Their name") == "ada" and tab.value("Their email") == "bo@example.com"
  })
}
