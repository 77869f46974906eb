import test_tabs { css }
import server/scenarios { TestClient, anonymous, becomes_true, checkpoint, kill, start }
import ./helpers/accounts { id_of, invited, invited_with_id, mailed_code, signed_in }
import ./helpers/steps { started }
import ./history
import ./main { play }
import ./projects
import ./reset

test "an admin invites someone as an executive, demotes them, and disables them"
    with scenarios, test_tabs {
  play(() => {
    (office, since) = (signed_in("admin").open_tab("/account"), checkpoint())
    office.click("People")
    office.type("Their name", "ann")
    office.type("Their email", "ann@example.com")
    office.type("Their role", "executive")
    office.click("Invite")
    anonymous().send(Server.reset.set_password(mailed_code("ann", since), "a-password"))

    ann = signed_in("ann")
    expect ann.send(Server.people.list()).size == 2
    office.click("Make ann@example.com lead")
    expect ann.send(Server.people.list()) fails e and e.kind is :forbidden
    office.click("Disable ann@example.com")
    expect ann.send(Server.people.list()) fails e and e.kind is :signed_out
  })
}

test "an executive can't give a role, or change their equals or an admin" with scenarios {
  play(() => {
    (ann, _) = (invited("ann", :executive), invited("bo", :executive))
    inviting = Server.people.invite("cy", "cy@example.com", :executive)
    expect ann.send(inviting) fails e and e.kind is :forbidden
    for person in ann.send(Server.people.list()) {
      expect ann.send(Server.people.set_disabled(person.id, true)) fails e and e.kind is :forbidden
    }
  })
}

test "an executive can't promote a lead, and loses sight of others' projects once demoted"
    with scenarios {
  play(() => {
    ((eve, eve_id), (bo, bo_id)) = (invited_with_id("eve", :executive), invited_with_id("bo"))
    beacon = started(bo, "Beacon")
    expect eve.send(Server.people.set_role(bo_id, :executive)) fails e and e.kind is :forbidden
    expect bo.send(Server.account.my_role()) is :lead

    expect eve.send(Server.projects.list()).projects.size == 1
    signed_in("admin").send(Server.people.set_role(eve_id, :lead))
    expect eve.send(Server.projects.list()).projects.is_empty()
    expect eve.send(Server.history.of(beacon)) fails e and e.kind is :not_found
  })
}

test "an admin can disable another, even the first, but not themselves" with scenarios {
  play(() => {
    ((ann, ann_id), first) = (invited_with_id("ann", :admin), signed_in("admin"))
    ann.send(Server.people.set_disabled(id_of(ann, "admin"), true))
    expect first.send(Server.people.list()) fails e and e.kind is :signed_out
    expect ann.send(Server.people.set_disabled(ann_id, true)) fails e and e.kind is :forbidden
  })
}

// Whether they can sign in with the password that they first chose.
fn can_sign_in(name: Str) -> Bool {
  anonymous().send(Server.account.sign_in("{name}@example.com", "a-password")) catch _ {
    return false
  }

  true
}

// The names that the People screen marks as disabled.
fn disabled(staff: TestClient) -> List<Text> {
  staff.send(Server.people.list()).filter(it => it.is_disabled).map(it => it.name)
}

test "an executive can't let back in a lead whom an admin has disabled" with scenarios, test_tabs {
  play(() => {
    ((_, ann_id), eve) = (invited_with_id("ann"), invited("eve", :executive))
    adas = signed_in("admin").open_tab("/people")
    adas.click("Disable ann@example.com")

    expect eve.send(Server.people.set_disabled(ann_id, false)) fails e and e.kind is :forbidden
    expect eve.post_call(Server.people.invite("Annie", "ann@example.com", :lead)).status() == 409
    expect not can_sign_in("ann")
    eves = eve.open_tab("/people")
    expect eves.is_visible("ann@example.com · lead, disabled")
    expect eves.count(css(".people button")) == 0

    adas.click("Enable ann@example.com")
    expect can_sign_in("ann")
  })
}

test "an executive can disable a lead or withdraw an invitation, but only an admin can enable"
    with scenarios, test_tabs {
  play(() => {
    (_, eve) = (invited("bo"), invited("eve", :executive))
    eve.send(Server.people.invite("cy", "cy@example.com", :lead))
    eves = eve.open_tab("/people")
    for name in ["bo", "cy"] {
      eves.click("Disable {name}@example.com")
      enabling = Server.people.set_disabled(id_of(eve, name), false)
      expect eve.send(enabling) fails e and e.kind is :forbidden
    }

    expect disabled(eve) == ["bo", "cy"] and eves.texts(css(".people button")) == ["Delete"]
    eves.click("Delete cy@example.com")
    expect eve.send(Server.people.list()).map(it => it.name) == ["Ada", "bo", "eve"]

    adas = signed_in("admin").open_tab("/people")
    adas.click("Enable bo@example.com")
    adas.click("Disable eve@example.com")
    expect can_sign_in("bo") and not can_sign_in("eve")
    adas.click("Enable eve@example.com")
    expect can_sign_in("eve")
  })
}

test "whatever else is done to a disabled account, it stays disabled until an admin enables it"
    with scenarios {
  set_time_limit(2m)
  play(() => {
    (admin, eve, since) = (signed_in("admin"), invited("eve", :executive), checkpoint())
    eve.send(Server.people.invite("ann", "ann@example.com", :lead))
    (id, code) = (id_of(admin, "ann"), mailed_code("ann", since))
    has_accepted = each(false, true)
    if has_accepted {
      anonymous().send(Server.reset.set_password(code, "a-password"))
    }

    signed_in(each("admin", "eve")).send(Server.people.set_disabled(id, true))

    // An invitation may be withdrawn, but an account that's been used can't be removed that way.
    if has_accepted {
      expect eve.post_call(Server.people.withdraw(id)).status() == 409
    }

    for (caller, call) in [
      (eve, Server.people.set_disabled(id, false)),
      (anonymous(), Server.people.set_disabled(id, false)),
      (eve, Server.people.invite("ann", "ANN@example.com", :lead)),
      (admin, Server.people.invite("ann", "ann@example.com", :lead)),
      (admin, Server.people.set_role(id, :executive)),
      (anonymous(), Server.reset.send_link("ann@example.com")),
      (anonymous(), Server.reset.set_password(code, "a-password")),
    ] {
      _ = caller.post_call(call)
      expect disabled(admin) == ["ann"] and not can_sign_in("ann")
    }

    kill()
    start([])
    expect disabled(admin) == ["ann"]
    admin.send(Server.people.set_disabled(id, false))
    expect disabled(admin) == []
    if has_accepted { expect can_sign_in("ann") }
  })
}

test "a lead who is disabled loses sight of the project that they have open"
    with scenarios, test_tabs {
  play(() => {
    (ann, ann_id) = invited_with_id("ann")
    tab = ann.open_tab("/projects/{started(ann, "Atlas")}")
    expect tab.is_visible("Atlas")
    signed_in("admin").send(Server.people.set_disabled(ann_id, true))
    expect becomes_true(30s, () => tab.is_visible("Your session has ended."))
    expect tab.is_visible("Sign in") and tab.is_visible("Password")
    expect not tab.screen().contains("Atlas") and not tab.title().contains("Atlas")
  })
}

test "once a disabled person's invitation is withdrawn, their address can be invited afresh"
    with scenarios, test_tabs {
  play(() => {
    (eve, since) = (invited("eve", :executive), checkpoint())
    inviting = Server.people.invite("Cy", "cy@example.com", :lead)
    eve.send(inviting)
    (first_code, first_id) = (mailed_code("cy", since), id_of(eve, "cy"))
    signed_in("admin").send(Server.people.set_disabled(first_id, true))

    eve.send(Server.people.withdraw(first_id))
    since_withdrawn = checkpoint()
    eve.send(inviting)
    expect eve.open_tab("/people").is_visible("cy@example.com · lead, invited")
    expect disabled(eve) == []

    second_code = mailed_code("cy", since_withdrawn)
    expect anonymous().send(Server.reset.set_password(first_code, "a-password")) fails _
    anonymous().send(Server.reset.set_password(second_code, "a-password"))
    expect signed_in("cy").send(Server.account.my_name()) == "Cy"
  })
}

test "someone's name can be changed or removed only until they accept their invitation"
    with scenarios {
  play(() => {
    (admin, (_, ann_id)) = (signed_in("admin"), invited_with_id("ann"))
    for name in ["Bo", "Bob"] {
      admin.send(Server.people.invite(name, "bo@example.com", :lead))
    }

    expect admin.post_call(Server.people.invite("Amy", "ANN@example.com", :lead)).status() == 409
    expect admin.post_call(Server.people.withdraw(ann_id)).status() == 409
    expect admin.send(Server.people.list()).map(it => it.name) == ["Ada", "ann", "Bob"]

    admin.send(Server.people.withdraw(id_of(admin, "bo")))
    expect admin.send(Server.people.list()).map(it => it.name) == ["Ada", "ann"]
  })
}

test "the first admin goes by the name in the settings" with scenarios {
  play(() => {
    expect signed_in("admin").send(Server.account.my_name()) == "Ada"
  })
}
