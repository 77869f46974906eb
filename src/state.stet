// What the server saves. Rows are held in memory, and each change is synced to a log on disk before
// the reply is sent.
import time { Date }
import tzdata
import unicode
import zone { Zone }
import server/members
import server/private_rows { Private }
import server/saved_state
import server/store
import ./roles { Role }
import ./rules

// A form shows the message that follows each `where`.
pub type UserName = Text
  where not it.is_blank() and it.char_count() <= 100, "Enter a name of up to 100 characters."

// Two names are the same if they differ only in case or in extra spaces.
pub fn name_key(name: Str) -> Text {
  unicode.name_key(unicode.words(name).map(it => Text(it)).join(" "))
}

// This isn't unique, since accounts that shared a name before it was refused still do.
pub data NameIndexes { same_name: store.Index<Text> }

pub NameIndexes is store.Indexes<Text, UserName> {
  fn add_keys(edit self, _user_id: Text, name: UserName) { @same_name.add(name_key(name)) }
}

pub type ProjectName = Text
  where not it.is_blank() and it.char_count() <= 80, "Enter a name of up to 80 characters."

pub type Description = Text where it.char_count() <= 200, "Keep this to 200 characters."

pub type Reason = Text where it.char_count() <= 300, "Keep the reason to 300 characters."

pub type BaselineReason = Text
  where not it.is_blank() and it.char_count() <= 300, "Give a reason of up to 300 characters."

pub type Message = Text
  where not it.is_blank() and it.char_count() <= 2_000,
    "Write something, in up to 2,000 characters."

pub type Status = under_way | delivered(Date) | canceled(Date)

// A request for a forecast to become the baseline. It's known by `entry`, its number in the
// project's record, which has the reason and who asked.
pub data Request { entry: Int, forecast_number: Int }

// `revision` goes up when the lead or the status changes, so that nobody decides from an old
// screen. `request` is the one that's waiting, and `baselines` has the numbers of the forecasts
// that have been agreed, oldest first.
pub data Project {
  name: ProjectName,
  description: Description,
  lead_id: Text,
  status: Status = :under_way,
  revision: Int = 0,
  request: Request? = none,
  baselines: List<Int> = [],
}

// `made_on` is the day that `made_at` fell on.
pub data Forecast { finish: Date, reason: Reason, author_id: Text, made_at: Moment, made_on: Date }
  where made_on <= finish

// A project's id, and the forecast's number in that project, which counts from 1.
pub type ForecastKey = (Text, Int)

// A project's or a person's id, and a day. The daily limits count the rows that share one.
pub type DayKey = (Text, Date)

pub data ForecastIndexes { daily: store.Index<DayKey> }

pub ForecastIndexes is store.Indexes<ForecastKey, Private<Forecast>> {
  fn add_keys(edit self, key: ForecastKey, stored: Private<Forecast>) {
    @daily.add((key.0, stored.read_for_index(@daily).made_on))
  }
}

pub data Question { forecast_number: Int, text: Message, author_id: Text, at: Moment }
pub data Answer { text: Message, author_id: Text, at: Moment }

// A project's id and a question's. An answer has its question's key, so there's only ever one.
pub type QuestionKey = (Text, Text)

// People are named as they were at the time, since an invitation can be renamed or withdrawn.
pub type Change =
  | started(lead: Text)
  | handed_over(from: Text, to: Text)
  | renamed(from: Text, to: Text)
  | delivered
  | canceled
  | reopened(undone: Status)
  | baseline_requested(forecast_number: Int, reason: BaselineReason)
  | baseline_agreed(forecast_number: Int)
  | baseline_declined(forecast_number: Int, reason: BaselineReason)
  | request_lapsed(forecast_number: Int)

// A line of a project's record. `after_forecast` is how many forecasts the project had by then.
pub data Entry { change: Change, author_id: Text, author: Text, made_on: Date, after_forecast: Int }

// A project's id, and the entry's number in its record, which counts from 1.
pub type EntryKey = (Text, Int)

// A start counts for whoever made it, and not for the lead, so no handover changes that count.
pub data EntryIndexes { renames: store.Index<DayKey>, starts: store.Index<DayKey> }

pub EntryIndexes is store.Indexes<EntryKey, Private<Entry>> {
  fn add_keys(edit self, key: EntryKey, stored: Private<Entry>) {
    entry = stored.read_for_index(@renames)
    if entry.change is :renamed(_, _) { @renames.add((key.0, entry.made_on)) }
    if entry.change is :started(_) { @starts.add((entry.author_id, entry.made_on)) }
  }
}

pub data Reminder { at: Moment }
pub data ReminderIndexes { due: store.Due }

pub ReminderIndexes is store.Indexes<Text, Reminder> {
  fn add_keys(edit self, _project_id: Text, reminder: Reminder) { @due.add(reminder.at) }
}

// The owner of a private row is its project, so whoever may see that may read the row.
pub type State {
  // By user id. Show these to others, and not email addresses.
  pub names: store.Table<Text, UserName, store.InMemory, NameIndexes> = store.Table(),
  pub projects: store.Table<Text, Project> = store.Table(),  // by id
  pub forecasts: store.Table<ForecastKey, Private<Forecast>, store.InMemory, ForecastIndexes> =
    store.Table(),
  pub questions: store.Table<QuestionKey, Private<Question>> = store.Table(),
  pub answers: store.Table<QuestionKey, Private<Answer>> = store.Table(),
  pub entries: store.Table<EntryKey, Private<Entry>, store.InMemory, EntryIndexes> = store.Table(),
  pub reminders: store.Table<Text, Reminder, store.InMemory, ReminderIndexes> = store.Table(),
  pub time_zone: Text = "UTC",  // See time_zone.stet.
}

pub State is store.Tables { entries as "events" }

// Everyone goes by one calendar, so that a forecast's day doesn't depend on who is looking.
pub fn State.today(self, now: Moment) -> Date { @zone().to_local(now).date }

pub fn State.zone(self) -> Zone {
  tzdata.load(@time_zone) else panic("the zone was checked when it was saved")
}

pub const database = saved_state.Database<State>.new()

// Users sign in with an email address that they've shown is theirs. Their session is in a cookie.
pub const store_options: saved_state.Options = saved_state.Options {
  members: members.Options {
    token_transport: :cookie,
    names: :confirmed_emails,
    top_role: Role.admin.rank(),  // so that an admin who leaves can be removed by another
  },
}

pub State is saved_state.Stored {
  keeps_members = true
  keeps_jobs = true
  staff_role = Role.executive.rank()  // The lowest rank for an export that takes `Staff`.

  // This runs after every change, whichever mutation, job or sign-up made it. If a rule is broken,
  // nothing is saved. Each `proved require` has `stet prove` show that no change can break it.
  fn rules(before: State, after: State, edit tx: saved_state.Tx) {
    // A new table won't compile until it's listed here.
    State { names, projects, forecasts, questions, answers, entries, reminders: _, time_zone } =
      after

    only_own_name = names.all_changes(before.names, (member_id, _, _) => member_id == tx.user_id)
    kept_names = tx.keeps_rule(
      "only an executive can set someone else's name",
      only_own_name or roles.is_executive(tx.role),
    )
    proved require kept_names

    kept_names_apart = tx.keeps_rule(
      "nobody is given a name that another account has",
      rules.names_are_not_borrowed(before, after, tx),
    )
    proved require kept_names_apart

    // Otherwise a lead could move today back by a day.
    kept_zone = tx.keeps_rule(
      "no user can change the time zone",
      time_zone == before.time_zone or tx.user_id == "",
    )
    proved require kept_zone

    kept_projects = tx.keeps_rule(
      "a project is never removed",
      projects.all_changes(before.projects, (_, _, project) => project is not none),
    )
    proved require kept_projects

    kept_leads = tx.keeps_rule(
      "only an executive chooses someone else to lead a project",
      rules.leads_are_chosen_by_executives(before, after, tx),
    )
    proved require kept_leads

    kept_editors = tx.keeps_rule(
      "only its lead or an executive can change a project",
      roles.is_executive(tx.role)
        or projects.all_old_rows(before.projects, it => it.lead_id == tx.user_id),
    )
    proved require kept_editors

    kept_statuses = tx.keeps_rule(
      "a lead delivers a project, and an executive cancels or reopens it",
      rules.statuses_change_properly(before, after, tx),
    )
    proved require kept_statuses

    kept_deliveries = tx.keeps_rule(
      "a delivery isn't dated before a forecast",
      rules.deliveries_follow_forecasts(before, after),
    )
    proved require kept_deliveries

    kept_requests = tx.keeps_rule(
      "only a project's lead can ask for a later baseline, one request at a time",
      rules.requests_are_by_leads(before, after, tx),
    )
    proved require kept_requests

    kept_lapses = tx.keeps_rule(
      "a request lapses when its project gets a new lead or closes",
      rules.requests_lapse(before, after),
    )
    proved require kept_lapses

    kept_decisions = tx.keeps_rule(
      "only an executive who doesn't lead a project decides on its request",
      rules.decisions_are_by_other_executives(before, after, tx),
    )
    proved require kept_decisions

    kept_baselines = tx.keeps_rule(
      "a baseline changes only by agreeing to the request that's waiting",
      rules.baselines_are_agreed(before, after),
    )
    proved require kept_baselines

    kept_record_whole = tx.keeps_rule(
      "no project's name, lead, status or request changes without an entry in its record",
      rules.changes_are_recorded(before, after),
    )
    proved require kept_record_whole

    kept_entries = tx.keeps_rule(
      "nobody can rewrite or remove an entry",
      entries.all_old_rows(before.entries, _ => false),
    )
    proved require kept_entries

    kept_record_true = tx.keeps_rule(
      "an entry says what happened, and who did it",
      rules.entries_are_true(before, after, tx),
    )
    proved require kept_record_true

    kept_entry_dates = tx.keeps_rule(
      "nobody can backdate an entry",
      rules.entries_are_not_backdated(before, after, tx),
    )
    proved require kept_entry_dates

    kept_forecasts = tx.keeps_rule(
      "nobody can rewrite or remove a forecast",
      forecasts.all_old_rows(before.forecasts, _ => false),
    )
    proved require kept_forecasts

    kept_authors = tx.keeps_rule(
      "only a project's lead can add its forecasts",
      rules.forecasts_are_by_leads(before, after, tx),
    )
    proved require kept_authors

    kept_dates = tx.keeps_rule(
      "nobody can backdate a forecast",
      rules.forecasts_are_not_backdated(before, after, tx),
    )
    proved require kept_dates

    kept_reasons = tx.keeps_rule(
      "a forecast that changes the date says why",
      rules.changes_are_explained(before, after),
    )
    proved require kept_reasons

    kept_forecast_limit = tx.keeps_rule(
      "a project takes at most 10 forecasts in a day",
      rules.forecasts_are_within_limit(before, after),
    )
    proved require kept_forecast_limit

    kept_entry_limits = tx.keeps_rule(
      "a project takes at most 10 renames in a day, and a lead starts at most 20",
      rules.entries_are_within_limits(before, after, tx),
    )
    proved require kept_entry_limits

    kept_threads = tx.keeps_rule(
      "nobody can rewrite or remove a question or an answer",
      questions.all_old_rows(before.questions, _ => false)
        and answers.all_old_rows(before.answers, _ => false),
    )
    proved require kept_threads

    kept_askers = tx.keeps_rule(
      "only an executive can ask about a forecast",
      rules.questions_are_by_executives(before, after, tx),
    )
    proved require kept_askers

    kept_answerers = tx.keeps_rule(
      "only a project's lead can answer its questions",
      rules.answers_are_by_leads(before, after, tx),
    )
    proved require kept_answerers

    // Only the tests that break a rule on purpose skip this proof.
    if not tx.skips_proof {
      proved require if rules.is_in_order(before) { rules.is_in_order(after) }
      proved require if rules.requests_are_on_record(before) { rules.requests_are_on_record(after) }
    }
  }
}
