// What happens to text that's too long for its field.
import test_tabs { BrowserTab, css }
import server/scenarios { TestClient }
import ./helpers/accounts { invited, signed_in }
import ./helpers/steps { forecasts_of, promised_weekly, started, threads_of }
import ./main { play }
import ./people
import ./projects
import ./questions

with scenarios, test_tabs

test "a pasted reason that's too long is refused, and isn't recorded without its end" {
  play(() => {
    ann = invited("ann")
    atlas = started(ann, "Atlas")
    tab = ann.open_tab("/projects/{atlas}?forecasting=true")
    reason: Text = "{"The vendor is late. ".repeat(15)}This date assumes that they ship in May."
    tab.type("Expected finish", "2027-06-01")
    tab.paste("Note (optional)", reason)
    tab.click("Record forecast")
    expect forecasts_of(ann, atlas).map(it => it.reason.size) == []
    expect tab.has_text(css("dialog"), "Keep the reason to 300 characters.")
    expect tab.value("Note (optional)") == reason
  })
}

// Every field whose text is saved. `limit` is in characters, and `button` sends its form.
table TextField   | label: Str                | limit: Int | button: Str {
  reason          | "Note (optional)"         | 300        | "Record forecast"
  question        | "Ask about this forecast" | 2_000      | "Ask"
  answer          | "Your answer to “Why?”"   | 2_000      | "Answer “Why?”"
  name            | "Name"                    | 80         | "Save"
  description     | "What will be delivered?" | 200        | "Save"
  new_name        | "Name"                    | 80         | "Start project"
  new_description | "What will be delivered?" | 200        | "Start project"
  person          | "Their name"              | 100        | "Invite"
}

// Goes from a project's screen to the field, and fills in the rest of its form.
fn go_to(tab: BrowserTab, field: TextField, admin_id: Str) {
  match field {
    :question | :answer => {}
    :reason => tab.click("Add forecast")
    :name | :description => {
      tab.click("Manage project")
      tab.click("Edit details")
    }
    :new_name | :new_description => {
      tab.click("Projects")
      tab.click("New project")
      tab.type("Name", "Beacon")
      tab.type("Lead", admin_id)
    }
    :person => {
      tab.click("People")
      tab.type("Their email", "bo@example.com")
    }
  }
}

fn saved_texts(admin: TestClient, id: Str) -> List<Text> {
  details = admin.send(Server.projects.list()).projects.map(it => it.details)
  details.map(it => it.name)
    + details.map(it => it.description)
    + forecasts_of(admin, id).map(it => it.reason)
    + threads_of(admin, id).map(it => it.question.text)
    + threads_of(admin, id).filter_map(it => it.answer?.text)
    + admin.send(Server.people.list()).map(it => it.name)
}

// A browser counts an emoji as two characters, and the server as one.
test "each field saves all that's pasted up to its limit, and beyond that says so and keeps it" {
  play(() => {
    admin = signed_in("admin")
    atlas = promised_weekly(admin, "Atlas", ["2027-04-30"])
    _ = admin.send(Server.questions.ask(atlas, 1, "Why?"))
    (field, letter, before) = (each(TextField.all), each("a", "🚀"), saved_texts(admin, atlas))
    tab = admin.open_tab("/projects/{atlas}")
    go_to(tab, field, admin.send(Server.people.list())[0].id)

    too_long = letter.repeat(field.limit + 1)
    tab.type(field.label, "")
    tab.paste(field.label, too_long)
    tab.click(field.button)
    expect saved_texts(admin, atlas) == before
    expect tab.has_text(css("body"), "{field.limit.with_commas()} characters.")
    expect tab.value(field.label) == too_long

    longest = letter.repeat(field.limit)
    tab.type(field.label, "")
    tab.paste(field.label, longest)
    tab.click(field.button)
    expect saved_texts(admin, atlas).has(longest)
  })
}
