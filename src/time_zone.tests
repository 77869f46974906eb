import calls { Seen }
import test_tabs { css, open_blank_tab }
import server/scenarios { start, wait }
import ./helpers/accounts { invited, sign_in_by_form }
import ./helpers/steps { date, forecast, forecasts_of, started }
import ./main { play_in }
import ./projects

with scenarios

test "a forecast is dated by the organization's calendar, whatever the device's says"
    with test_tabs {
  play_in("America/Los_Angeles", () => {
    ann = invited("ann")
    atlas = started(ann, "Atlas")
    wait(18h)  // It's now March 2 in UTC, and the evening of March 1 in Los Angeles.
    forecast(ann, atlas, "2027-03-01")
    wait(6h)
    forecast(ann, atlas, "2027-03-02")
    expect forecasts_of(ann, atlas).map(it => it.made_on)
      == [date("2027-03-01"), date("2027-03-02")]

    tab = open_blank_tab()
    tab.set_time_zone("Pacific/Pago_Pago")
    tab.visit("/projects/{atlas}")
    sign_in_by_form(tab, "ann", "a-password")
    expect tab.texts(css("tbody button")) == ["Mar 2, 2027", "Mar 1, 2027"]
  })
}

test "a delivery isn't dated before the last forecast when a new time zone puts the day back" {
  play_in("UTC", () => {
    ann = invited("ann")
    atlas = started(ann, "Atlas")
    wait(18h)  // It's now March 2 in UTC, and the evening of March 1 in Los Angeles.
    forecast(ann, atlas, "2027-03-02")
    start(["TIME_ZONE=America/Los_Angeles"])
    delivering = Server.projects.deliver(atlas, Seen.of(0))
    expect ann.send(delivering) fails e and e.message.contains("would be backdated")

    wait(6h)
    ann.send(delivering)
    expect ann.send(Server.projects.list()).projects[0].status == :delivered(date("2027-03-02"))
  })
}
