// A project's record of its start, and of each change to its name, its lead, its status or its
// request for a baseline. There's no mutation that edits or removes an entry, and none takes its
// day.
import server/backend { Tx }
import server/private_rows { Private }
import ./access { contents }
import ./account
import ./state { Change, Entry, Request, State }

// Call this in the mutation that makes the change. With a Str for the id, the proof of the rules
// can't match its count of forecasts to the saved key's.
pub fn add(edit db: State, tx: Tx, project_id: Text, change: Change) {
  entry = Entry {
    change,
    author_id: tx.user_id,
    author: account.name_of(db, tx.user_id),
    made_on: db.today(tx.now),
    after_forecast: db.forecasts.count_under(project_id),
  }

  spec written = entry
  number = db.entries.count_under(project_id) + 1
  db.entries.insert((project_id, number), Private(project_id, entry))

  // Without this step, the proofs of the longer mutations run out of time.
  prove db.entries.row((project_id, number)) is some(stored)
    and stored.owner == project_id
    and identical(contents(stored), written)
}

// Whether a project's next entry has been added, and says that this person made this change.
pub spec fn adds(
  before: State,
  after: State,
  project_id: Text,
  author_id: Str,
  change: Change,
) -> Bool {
  after.entries.row((project_id, before.entries.count_in(:under(project_id)) + 1)) is some(stored)
    and contents(stored).author_id == author_id
    and contents(stored).change == change
}

// Who made this request, if the record has it.
pub spec fn asker(db: State, project_id: Str, request: Request) -> Text? {
  entry = contents(try db.entries.row((project_id, request.entry)))
  :baseline_requested(number, _) = entry.change else return none
  if number == request.forecast_number { entry.author_id } else { none }
}
