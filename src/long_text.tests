// What happens to text that's too long for its field.
import test_tabs { css }
import server/scenarios
import ./account { joined }
import ./forecasts { entries_of }
import ./main { play }
import ./projects { started }

with scenarios, test_tabs

test "a pasted reason that's too long is refused, and isn't recorded without its end" {
  play(() => {
    ann = joined("ann")
    atlas = started(ann, "Atlas")
    tab = ann.open_tab("/projects/{atlas}?forecasting=true")
    reason: Text = "{"The vendor is late. ".repeat(15)}This date assumes that they ship in May."
    tab.type("Expected finish", "2027-06-01")
    tab.paste("Note (optional)", reason)
    tab.click("Record forecast")
    expect entries_of(ann, atlas).map(entry => entry.reason.size) == []
    expect tab.has_text(css("dialog"), "Keep the reason to 300 characters.")
    expect tab.value("Note (optional)") == reason
  })
}
