// Asking for a baseline and deciding on it, through the page.
import test_tabs { BrowserTab, css }
import server/scenarios { wait }
import ./helpers/accounts { signed_in }
import ./helpers/reading { figures }
import ./helpers/steps { asking, atlas_promising, forecast, more_scope }
import ./history
import ./main { play }

with scenarios, test_tabs

const offer = "Request this as the baseline"

fn preview(tab: BrowserTab) -> List<Text> { tab.texts(css(".preview :is(.badge, p)")) }

fn reviewing(name: Str, id: Str) -> BrowserTab {
  tab = signed_in(name).open_tab("/projects/{id}")
  tab.click("Review the request")
  tab
}

test "a lead asks, every screen shows that it's waiting, and an executive sees its effect and agrees" {
  play(() => {
    atlas = atlas_promising(more_scope)
    anns = signed_in("ann").open_tab("/projects/{atlas}?forecast=1")
    before = figures(anns)
    expect not anns.is_visible(offer)
    anns.click("Later forecast")
    anns.click(offer)
    anns.type("Why should it be?", " ")
    anns.click("Send request")
    expect anns.is_visible("Give a reason of up to 300 characters.")
    anns.type("Why should it be?", "We added exports.")
    anns.click("Send request")
    expect figures(anns) == before and anns.is_visible("Waiting for an executive")
    expect not anns.is_visible(offer) and not anns.is_visible("Review the request")

    eves = signed_in("eve").open_tab("/")
    for path in [Text("/"), "/?show=rows", "/projects/{atlas}"] {
      eves.visit(path)
      expect eves.is_visible("Baseline request waiting") and eves.is_visible("Slipping")
    }

    eves.click("Review the request")
    expect eves.texts(css("dialog .request-text > *"))
      == ["ann asked for forecast 2 (Aug 4, 2027) to be the baseline", "We added exports."]
    expect preview(eves) == ["Holding", "At this pace: Aug 4, 2027"]
    eves.click("Agree")
    expect eves.texts(css("hgroup .badge")) == ["Holding"] and eves.count(css("dialog, .flag")) == 0
    expect not eves.is_visible(offer)
  })
}

test "an agreement from an older screen is refused, though the same forecast is asked for again" {
  play(() => {
    atlas = atlas_promising(more_scope)
    _ = signed_in("ann").send(asking(atlas, 2))
    (adas, eves) = (reviewing("admin", atlas), reviewing("eve", atlas))
    eves.click("Decline")
    expect eves.is_visible("Give a reason of up to 300 characters.")
    eves.type("If you decline, say why", "Which exports?")
    eves.click("Decline")

    anns = signed_in("ann").open_tab("/projects/{atlas}?forecast=2")
    expect anns.is_visible("eve declined this as the baseline: “Which exports?”")
    anns.click(offer)
    anns.type("Why should it be?", "We added exports.")
    anns.click("Send request")

    wait(each(0s, 20s))  // Her screen may or may not have caught up.
    adas.click("Agree")
    expect adas.has_text(css("body"), "That request is no longer waiting")
    adas.click("Not now")
    expect figures(adas)[4] == "+3.5 days"
    adas.click("Review the request")
    adas.click("Agree")
    expect adas.texts(css("hgroup .badge")) == ["Holding"]
  })
}

test "what agreeing would give takes in later forecasts, and says if the baseline wouldn't be used" {
  play(() => {
    atlas = atlas_promising([("2027-03-01", "2027-04-30"), ("2027-03-15", "2027-05-07")])
    ann = signed_in("ann")
    _ = ann.send(asking(atlas, 2))
    tab = reviewing("eve", atlas)
    expect preview(tab) == ["Too early to tell", "At this pace: Too early to tell"]
    forecast(ann, atlas, "2027-08-08")
    wait(20s)
    expect tab.has_text(css("dialog"), "forecast 2 (May 7, 2027)")
    expect preview(tab) == [
      "Getting no closer",
      "At this pace: Getting no closer",
      "The baseline wouldn't be used yet, because the date has moved 100 days later in the 14 days since the starting forecast, and that counts as getting no closer.",
    ]
  })
}

test "an agreement is saved once, whatever the network does" {
  play(() => {
    atlas = atlas_promising(more_scope)
    _ = signed_in("ann").send(asking(atlas, 2))
    tab = reviewing("eve", atlas)
    tab.set_network(each(:lost_request(1), :lost_reply(1), :repeat(5s)))
    tab.click("Agree")
    wait(45s)
    expect signed_in("ann").send(Server.history.of(atlas)).project.baselines == [2]
    expect tab.count(css("dialog")) == 0 and not tab.has_text(css("body"), "no longer waiting")
  })
}

test "each reason is saved whole up to 300 characters, and beyond that is refused and kept" {
  play(() => {
    (atlas, letter) = (atlas_promising(more_scope), each("a", "🚀"))
    for (name, opener, field, button) in [
      ("ann", offer, "Why should it be?", "Send request"),
      ("eve", "Review the request", "If you decline, say why", "Decline"),
    ] {
      tab = signed_in(name).open_tab("/projects/{atlas}")
      tab.click(opener)
      tab.paste(field, letter.repeat(301))
      tab.click(button)
      expect tab.is_visible("Give a reason of up to 300 characters.")
      expect tab.value(field) == letter.repeat(301)
      tab.type(field, letter.repeat(300))
      tab.click(button)
    }

    longest: Text = letter.repeat(300)
    expect signed_in("ann").send(Server.history.of(atlas)).record[1..].map(it => it.change)
      == [:baseline_requested(3, longest), :baseline_declined(3, longest)]
  })
}
