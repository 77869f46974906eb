// Which of a project's promises it's measured from, and so which pace is the project's own.
import time { Date }
import ./pace { Pace, Promise }

// The promise that the later ones are compared with: the last that was made on the day of the
// first. So a slip in typing can be corrected that day. `promises` is oldest first.
pub fn starting(promises: [Promise]) -> Promise? {
  claim (result is none) == promises.is_empty()
  claim every i in 0..promises.size {
    if ends_first_day(promises, i) { result == promises[i] }
  }

  first = try promises.first()
  copy try promises.last_where(it => it.made_on == first.made_on)
}

pub spec fn ends_first_day(promises: [Promise], position: Int) -> Bool {
  require 0 <= position < promises.size

  promises[position].made_on == promises[0].made_on and every later in position + 1..promises.size {
    promises[later].made_on != promises[0].made_on
  }
}

// The number of the promise that's the baseline, counting from 1. Here and below, `agreed` has the
// numbers of those that have been agreed as baselines, oldest first.
pub fn baseline_number(promises: [Promise], agreed: [Int]) -> Int? {
  claim if not agreed.is_empty() { result == agreed[agreed.size - 1] }
  claim every i in 0..promises.size {
    if agreed.is_empty() and ends_first_day(promises, i) { result == i + 1 }
  }

  if agreed.last() is some(number) { return number }
  first = try promises.first()
  (try promises.find_last_where(it => it.made_on == first.made_on)) + 1
}

// The baseline, if one has been agreed.
pub fn agreed_baseline(promises: [Promise], agreed: [Int]) -> Promise? {
  promises[(try agreed.last()) - 1]
}

// What a project is measured from.
pub type Basis =
  | start  // No baseline has been agreed.
  | agreed
  | start_despite_agreement  // From its starting promise, it's getting no closer.

pub fn basis(promises: [Promise], agreed: [Int]) -> Basis {
  claim (result is :start) == agreed.is_empty()
  claim (result is :start_despite_agreement)
    == (not agreed.is_empty() and is_no_closer_since_start(promises))

  if agreed.is_empty() { return :start }
  (some(start), some(latest)) = (starting(promises), promises.last()) else return :agreed
  whole = Pace.between(start, latest, latest.made_on)
  if whole.outlook is :no_closer { :start_despite_agreement } else { :agreed }
}

// Whether days have passed since the starting promise, and the date has moved by at least as many.
pub spec fn is_no_closer_since_start(promises: [Promise]) -> Bool {
  (some(start), some(latest)) = (starting(promises), promises.last()) else return false
  0
    < latest.made_on.day_number() - start.made_on.day_number()
    <= latest.finish.day_number() - start.finish.day_number()
}

// The promise that the pace, the standing and the projection go by.
pub fn measured_from(promises: [Promise], agreed: [Int]) -> Promise? {
  claim (result is none) == promises.is_empty()
  claim if agreed.is_empty() or is_no_closer_since_start(promises) {
    result == starting(promises)
  } else {
    result == promises[agreed[agreed.size - 1] - 1]
  }

  if basis(promises, agreed) is :agreed {
    agreed_baseline(promises, agreed)
  } else {
    starting(promises)
  }
}

pub fn pace_of(promises: [Promise], agreed: [Int], today: Date) -> Pace? {
  claim (result is none) == promises.is_empty()
  claim if measured_from(promises, agreed) is some(start) {
    result == Pace.between(start, promises[promises.size - 1], today)
  }

  // Whatever is agreed, it can't hide that a project has been getting no closer since it started.
  claim if is_no_closer_since_start(promises) { result?.outlook == :no_closer }

  claim is_pace_of(result, promises, agreed)

  Pace.between(try measured_from(promises, agreed), try promises.last(), today)
}

// What's true, on any day, of the pace of a project with these promises. It has one as soon as it
// has a promise, and that runs from the one that it's measured from to the latest.
pub fn is_pace_of(pace: Pace?, promises: [Promise], agreed: [Int]) -> Bool {
  (some(start), some(latest)) =
    (measured_from(promises, agreed), promises.last()) else return pace is none
  Pace { days_moved, days_passed, outlook } = pace else return false
  days_moved == latest.finish.day_number() - start.finish.day_number()
    and days_passed == latest.made_on.day_number() - start.made_on.day_number()
    and (outlook is :no_closer) == (days_passed > 0 and days_moved >= days_passed)
    and (outlook is :too_early) == (days_passed <= 0)
}

// Whatever was promised earlier on the first day, and however often, it might as well not have
// been. `renumbered` has the numbers that the agreed baselines would then have.
pub proof fn replaced_promises_never_count(
  all: [Promise],
  replaced: Int,
  agreed: [Int],
  renumbered: [Int],
  today: Date,
) {
  require 0 <= replaced < all.size and all[0].made_on == all[replaced].made_on
  require agreed.size == renumbered.size and every i, number in agreed {
    replaced < number <= all.size and renumbered[i] == number - replaced
  }

  claim pace_of(all, agreed, today) == pace_of(all[replaced..], renumbered, today)
  claim starting(all) == starting(all[replaced..])
}
