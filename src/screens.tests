// Checks that apply to every screen.
import calls { Edit }
import test_tabs { css, open_tab }
import server/scenarios
import ./baselines
import ./helpers/accounts { invited, invited_with_id, sign_in_by_form, signed_in }
import ./helpers/steps {
  agree_on, atlas_promising, atlas_scene, forecast, more_scope, promised_weekly, started,
}
import ./main { play }
import ./projects { Details }
import ./questions

with scenarios, test_tabs

test "a link from a mail leads through signing in to its forecast, and signing out hides it" {
  play(() => {
    (_, _, atlas) = atlas_scene()
    tab = open_tab("/projects/{atlas}?forecast=2")
    expect tab.is_visible("Sign in") and not tab.is_visible("Atlas")
    sign_in_by_form(tab, "ann", "a-password")
    expect tab.is_visible("Forecast 2 of 3") and tab.is_visible("Atlas")
    tab.click("Account menu")
    tab.click("Sign out")
    expect tab.is_visible("Sign in") and not tab.is_visible("Atlas")
  })
}

test "a lead who follows a link to someone else's project is told, and can go back" {
  play(() => {
    (_, _, atlas) = atlas_scene()
    tab = invited("bo").open_tab("/projects/{atlas}")
    expect tab.is_visible("That project isn't one of yours.") and not tab.is_visible("People")
    tab.click("Go to the projects")
    expect tab.is_visible("No projects yet")
  })
}

test "every screen fits a phone, even with long words" {
  set_time_limit(2m)
  play(() => {
    (ann, eve, atlas) = atlas_scene()
    long_word = "W".repeat(80)
    _ = ann.send(
      Server.projects.describe(
        atlas,
        Edit.of(Details { name: "Atlas" }, Details { name: long_word, description: long_word }),
      )
    )
    forecast(ann, atlas, "2027-05-09", long_word)
    _ = eve.send(Server.questions.ask(atlas, each(3, 4), long_word))
    for person in [ann, eve] {
      tab = person.open_tab("/")
      tab.resize(360, 800)
      for path in ["/", "/?show=rows", "/projects/{atlas}", "/questions", "/people", "/account"] {
        tab.visit(path)
        expect not tab.overflows_horizontally(css("html"))
      }
    }
  })
}

test "the overview fits a phone when a lead was invited with their address for a name" {
  play(() => {
    (_, lead_id) =
      invited_with_id("max", shown_as: "maximiliane.vonhohenberg@engineering.example.com")
    admin = signed_in("admin")
    _ = admin.send(Server.projects.start(Details { name: "Atlas" }, lead_id))
    tab = admin.open_tab("/")
    tab.resize(360, 800)
    expect not tab.overflows_horizontally(css("html"))
  })
}

test "every screen fits at any width, wherever it shows the longest name that someone can have" {
  set_time_limit(5m)
  play(() => {
    ann = invited("ann", shown_as: "W".repeat(100))
    eve = invited("eve", :executive, shown_as: "{"W".repeat(99)}M")
    (atlas, beacon) = (promised_weekly(ann, "Atlas", ["2027-04-30"]), started(ann, "Beacon"))
    asked = ["Why?", "When?"].map(text => eve.send(Server.questions.ask(atlas, 1, text)))
    ann.send(Server.questions.answer(atlas, asked[0], "Flu."))

    tab = eve.open_tab("/")
    paths: List<Text> = [
      "/",
      "/?show=rows",
      "/projects/{atlas}",
      "/projects/{beacon}",
      "/questions",
      "/people",
    ]
    var too_wide = List<(Text, Int)>()
    for path in paths {
      tab.visit(path)
      for width in [360, 800, 1_280] {
        tab.resize(width, 800)
        if tab.overflows_horizontally(css("html")) { too_wide.push((path, width)) }
      }
    }

    expect too_wide == []
  })
}

test "baselines fit at any width, even with the longest reasons" {
  set_time_limit(2m)
  play(() => {
    (atlas, long_word) = (atlas_promising(more_scope), "W".repeat(300))
    agree_on(atlas, 2)
    (ann, eve) = (signed_in("ann"), signed_in("eve"))
    entry = ann.send(Server.baselines.request(atlas, 3, long_word))
    eve.send(Server.baselines.decline(atlas, entry, long_word))
    tab = eve.open_tab("/projects/{atlas}")
    tab.resize(360, 800)
    expect not tab.overflows_horizontally(css("html"))

    _ = ann.send(Server.baselines.request(atlas, 3, long_word))
    for path in [Text("/"), "/?show=rows", "/projects/{atlas}"] {
      tab.visit(path)
      for width in [1_280, 800, 360] {
        tab.resize(width, 800)
        expect not tab.overflows_horizontally(css("html"))
      }
    }

    tab.click("Review the request")
    expect not tab.overflows_horizontally(css("dialog"))
  })
}

test "nothing that's clicked or typed at random makes the page panic" {
  set_time_limit(2m)
  play(() => {
    (ann, eve, atlas) = atlas_scene()
    _ = eve.send(Server.questions.ask(atlas, 2, "Which vendor?"))
    each(ann, eve).open_tab("/projects/{atlas}").run_random_steps(80)
  })
}
