// The examples in README.md, step by step.
import test_tabs { css, open_tab }
import server/scenarios { becomes_true, checkpoint }
import ./helpers/accounts { mailed_code, sign_in_by_form }
import ./helpers/reading { everywhere, no_closer_at, shown_on }
import ./helpers/steps { atlas_promising, promise }
import ./main { play }

with scenarios, test_tabs

test "a newcomer invites a lead, who records a forecast and answers a question about it" {
  play(() => {
    (adas, since) = (open_tab("/"), checkpoint())
    sign_in_by_form(adas, "admin", "a-password")
    adas.click("People")
    adas.type("Their name", "Ann")
    adas.type("Their email", "ann@example.com")
    adas.click("Invite")

    anns = open_tab("/reset#{mailed_code("ann", since)}", browser: "private")
    anns.type("Password", "anns-own-password")
    anns.click("Set password")
    anns.click("Sign in with it")
    sign_in_by_form(anns, "ann", "anns-own-password")
    anns.click("New project")
    anns.type("Name", "Atlas")
    anns.click("Start project")
    anns.click("Add forecast")
    anns.type("Expected finish", "2027-06-30")
    anns.click("Record forecast")
    expect anns.texts(css("hgroup .badge")) == ["Too early to tell"]

    adas.click("Projects")
    adas.click("Atlas")
    adas.type("Ask about this forecast", "Does that include testing?")
    adas.click("Ask")
    expect becomes_true(15s, () => anns.is_visible("Does that include testing?"))
    anns.type("Your answer to “Does that include testing?”", "Yes, two weeks of it.")
    anns.click("Answer “Does that include testing?”")
    expect becomes_true(15s, () => adas.is_visible("Yes, two weeks of it."))
  })
}

test "the finish that's worked out by hand is the one that's shown" {
  play(() => {
    (finish, expected) = each(
      ("2027-05-07", everywhere(["Slipping", "+3.5 days", "Jun 29, 2027"], ["Slipping: 1"])),
      ("2027-05-14", no_closer_at("+7.0 days")),
    )
    atlas = atlas_promising([("2027-03-01", "2027-04-30"), ("2027-03-15", finish)])
    expect shown_on("2027-03-15", atlas) == expected
  })
}

test "a month that's corrected a day late is getting no closer for 184 days" {
  play(() => {
    atlas = atlas_promising([("2027-03-01", "2027-03-30"), ("2027-03-02", "2027-09-30")], agreed: 2)
    promise(atlas, [("2027-09-01", "2027-09-30")])
    expect shown_on("2027-09-01", atlas) == no_closer_at("+7.0 days")
    promise(atlas, [("2027-09-02", "2027-09-30")])
    expect shown_on("2027-09-02", atlas)
      == everywhere(["Holding", "0.0 days", "Sep 30, 2027"], ["Holding or gaining: 1"])
  })
}
