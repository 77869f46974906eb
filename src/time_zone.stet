// The setting TIME_ZONE says when the organization's day begins. It's copied into the State, since
// the rule against backdating needs it.
import settings
import tzdata
import server/config
import server/rules
import ./state { database }

// Without the setting, the zone stays as it was.
pub fn save_setting() {
  name: Text = "{settings.text("TIME_ZONE") else return}"
  if tzdata.load(name) is none {
    fail config.invalid("TIME_ZONE", "set it to a name such as Europe/Berlin")
  }

  if name == database.state().time_zone { return }
  database.change(rules.no_caller(), (db, _) => { db.time_zone = name })
}
