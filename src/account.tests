import test_tabs { css, open_tab }
import server/scenarios { anonymous, checkpoint, wait }
import ./helpers/accounts { invited, sign_in_by_form, signed_in }
import ./main { play }
import ./people
import ./reset

test "signing in takes the right password, which its owner can change" with scenarios, test_tabs {
  play(() => {
    (_, tab) = (invited("ann"), open_tab("/"))
    sign_in_by_form(tab, "ann", "a-wrong-one")
    expect tab.is_visible("Those details don't match an account.")
    sign_in_by_form(tab, "ann", "a-password")
    tab.visit("/account")
    tab.type("Current password", "a-password")
    tab.type("New password", "another-password")
    tab.click("Change password")
    expect tab.is_visible("Your password has been changed.")
  })
}

test "nobody joins without an invitation" with scenarios {
  play(() => {
    since = checkpoint()
    joining = Server.account.join("bo", "bo@example.com", "a-password", each(none, "", "123456"))
    reply = anonymous().post_call(joining)
    expect reply.status() == 403 and reply.contains("You need an invitation to join.")
    expect anonymous().send(Server.account.sign_in("bo@example.com", "a-password")) fails _
    expect anonymous().send(Server.reset.set_password("123456", "a-password")) fails _
    anonymous().send(Server.reset.send_link("bo@example.com"))
    wait(1m)
    expect since.outgoing_calls("MAIL bo@example.com").is_empty()
    expect signed_in("admin").send(Server.people.list()).map(it => it.name) == ["Ada"]
  })
}

test "a visitor is told to ask for an invitation, and can't create an account"
    with scenarios, test_tabs {
  play(() => {
    tab = open_tab("/")
    expect tab.is_visible("New here? Ask an executive to invite you.")
    expect tab.texts(css("button, a")) == ["Sign in", "Forgot your password?"]

    request = `{"name":"Bo","email":"bo@example.com","password":"a-password"}`
    reply = anonymous().post("/_calls/account/join", request)
    expect reply.status() == 403 and reply.text_at("message") == "You need an invitation to join."
  })
}
