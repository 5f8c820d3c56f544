// How a title match is set and decided.
part of state

fn State.owes_a_bout_when_challenged(self) -> Bool {
  (@bout is not none) == (@champion_id() is not none and not @line.is_empty())
}

fn has_same_contenders(before: State, after: State) -> Bool {
  before.champion_id() == after.champion_id() and before.line.first() == after.line.first()
}

fn is_same_match(a: Bout?, b: Bout?) -> Bool {
  a?.number == b?.number and a?.days == b?.days and a?.weekdays == b?.weekdays
}

fn has_same_terms(a: Bout?, b: Bout?) -> Bool { is_same_match(a, b) and a?.set_on == b?.set_on }

// A match lasts until one of its players is replaced, and the next one inherits nothing from it.
// No number is used twice, or a call for an earlier match could decide a later one.
fn bouts_start_afresh(before: State, after: State, tx: Tx) -> Bool {
  if after.bouts_set < before.bouts_set { return false }
  if is_restart(before, after, tx) { return is_same_match(before.bout, after.bout) }
  if has_same_contenders(before, after) { return has_same_terms(before.bout, after.bout) }
  bout = after.bout else return true
  before.bouts_set < bout.number <= after.bouts_set
    and bout.report is none
    and bout.set_on == after.today(tx.now)
    and bout.days == after.house_rules.days_to_defend
    and bout.weekdays == after.house_rules.weekdays
    and time.days_between(bout.set_on, bout.due) >= after.house_rules.days_to_defend
}

// In this change, a referee throws out a report that the challenger made in time.
fn is_restart(before: State, after: State, tx: Tx) -> Bool {
  bout = before.bout else return false
  report = bout.report else return false
  before.line.first() == report.reporter_id
    and report.made_on <= bout.due
    and is_by_neutral_referee(before, tx)
    and has_same_contenders(before, after)
    and after.bout?.report is none
}

// A waiting report keeps the champion from reporting a real match, so a false one mustn't use up
// their time.
fn restart_gives_full_time(before: State, after: State, tx: Tx) -> Bool {
  if not is_restart(before, after, tx) { return true }
  bout = after.bout else return false
  today = before.today(tx.now)
  bout.set_on == today and time.days_between(today, bout.due) >= bout.days
}

// A report is made by one of the two players, in their own name. Only its loser disputes it, and
// they can't get rid of it.
fn reports_are_honest(before: State, after: State, tx: Tx) -> Bool {
  if not before.owes_a_bout_when_challenged() { return true }  // An invariant rules this out.
  match (before.bout?.report, after.bout?.report) {
    (none, none) => true
    (none, some(made)) => is_by_contender(before, tx)
      and made.reporter_id == tx.user_id
      and made.made_on == before.today(tx.now)
      and not made.is_disputed
    (some(earlier), some(later)) => later == earlier
      or (later == Report { ..earlier, is_disputed: true } and is_by_loser(before, tx, earlier))
    (some(gone), none) =>
      new_result(before, after) is not none or is_fairly_dropped(before, after, tx, gone)
  }
}

// With no result, a report goes only if its winner withdraws it before it's disputed, or a referee
// throws it out. Either way, the match goes on.
fn is_fairly_dropped(before: State, after: State, tx: Tx, report: Report) -> Bool {
  if not has_same_contenders(before, after) { return false }
  if is_by_winner(before, tx, report) { return not report.is_disputed }
  is_overdue = before.bout is some(bout) and before.today(tx.now) > bout.due
  is_by_neutral_referee(before, tx) and (report.is_disputed or is_overdue)
}

fn is_by_loser(before: State, tx: Tx, report: Report) -> Bool {
  if report.score.is_defense() {
    before.line.first() == tx.user_id
  } else {
    before.champion_id() == tx.user_id
  }
}

fn is_by_winner(before: State, tx: Tx, report: Report) -> Bool {
  if report.score.is_defense() {
    before.champion_id() == tx.user_id
  } else {
    before.line.first() == tx.user_id
  }
}

// A result is for the match that's on: this reign's champion against whoever is first in line.
fn results_are_earned(before: State, after: State, tx: Tx) -> Bool {
  after.results.all_changes(before.results, (key, _, new_row) => {
    bout = before.bout else return false
    decided = new_row else return false
    key.0 == before.reigns.size()
      and key.1 == bout.number
      and before.line.first() == decided.challenger_id
      and is_earned(before, tx, bout, decided.outcome)
  })
}

fn is_earned(before: State, tx: Tx, bout: Bout, outcome: Outcome) -> Bool {
  :played(score) = outcome else return is_forfeit_earned(before, tx, bout)
  report = bout.report else return false
  if is_by_neutral_referee(before, tx) {
    return report.is_disputed or before.today(tx.now) > bout.due
  }

  is_by_contender(before, tx)
    and report.reporter_id != tx.user_id
    and report.score == score
    and not report.is_disputed
}

// A report that's disputed, or says that the challenger lost, stands in the way, unless the
// champion made it after the due date.
fn is_forfeit_earned(before: State, tx: Tx, bout: Bout) -> Bool {
  if bout.report is some(report)
      and (report.made_on <= bout.due or before.line.first() == report.reporter_id)
      and (report.score.is_defense() or report.is_disputed) {
    return false
  }

  before.line.first() == tx.user_id and before.today(tx.now) > bout.due
}
