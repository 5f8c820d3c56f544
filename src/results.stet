// Reporting a title match's result, and settling it.
import calls { Seen }
import server/backend { Tx, User }
import ./access { BoutAction }
import ./bouts { MatchId, ReportedScore }
import ./line
import ./news
import ./notices
import ./outcomes { Outcome, Score }
import ./state { Bout, Reign, Report, Result, State }

// The rules can't see which match a call names, so each mutation here claims that it was this one.
// Reigns only go up, so a call against someone who has since lost the belt never is.
spec fn is_on(db: State, id: MatchId) -> Bool {
  id.reign == db.reigns.size() and db.bout is some(bout) and id.number == bout.number
}

spec fn is_waiting(db: State, reported: ReportedScore) -> Bool {
  is_on(db, reported.id) and db.bout?.report is some(waiting) and waiting.score == reported.score
}

spec fn outcome_of(db: State, id: MatchId) -> Outcome? {
  db.results.row((id.reign, id.number))?.outcome
}

export mutation report(user: User, edit db: State, edit tx: Tx, id: MatchId, score: Score) {
  claim if succeeds { is_on(old db, id) and db.bout?.report?.score == score }

  bout = bout_to_act_on(db, user, tx, id, :report)
  db.bout = Bout {
    ..bout,
    report: Report { score, reporter_id: user.id, made_on: db.today(tx.now) },
  }

  news.announce(edit db, tx, :reported)

  opponent_id = if db.champion_id() == user.id { db.challenger_id() } else { db.champion_id() }
  text = "{db.name_of(user.id)} has reported your title match. Please check the score."
  if opponent_id is some(other) {
    notices.send(edit tx, other, :report, "A result to confirm", text)
  }
}

export mutation confirm(user: User, edit db: State, edit tx: Tx, seen: Seen<ReportedScore>) {
  claim if succeeds { is_waiting(old db, seen.value) }
  claim if succeeds {
    outcome_of(db, seen.value.id) == Outcome.played(seen.value.score)
  }

  (bout, waiting) = report_to_answer(db, user, tx, seen, :confirm)
  settle(edit db, tx, bout, :played(waiting.score))
}

spec fn is_claimable(db: State, now: Moment) -> Bool {
  db.bout is some(bout)
    and db.line.first() is some(challenger_id)
    and access.forfeit_refusal(db, challenger_id, db.today(now), bout) is none
}

// `was_warned` says whether the user's page spoke of a forfeit, since it may be from before
// midnight. It has a default because this call is older than its warning. A page from an earlier
// release leaves it out, and hasn't warned anyone.
export mutation withdraw(
  user: User,
  edit db: State,
  edit tx: Tx,
  seen: Seen<ReportedScore>,
  was_warned: Bool = false,
) {
  claim if succeeds { is_waiting(old db, seen.value) }
  claim if succeeds { db.bout?.report is none }
  claim if succeeds and is_claimable(db, tx.now) { was_warned or is_claimable(old db, tx.now) }

  (bout, _) = report_to_answer(db, user, tx, seen, :withdraw)
  if not was_warned and access.report_holds_off_forfeit(db, db.today(tx.now), bout) {
    fail calls.invalid(
      "The due date has passed, so withdrawing it could cost you the belt. To go ahead, try again."
    )
  }

  db.bout = Bout { ..bout, report: none }
  news.announce(edit db, tx, :withdrew)
}

export mutation dispute(user: User, edit db: State, edit tx: Tx, seen: Seen<ReportedScore>) {
  claim if succeeds { is_waiting(old db, seen.value) }
  claim if succeeds { db.bout?.report?.is_disputed == true }

  (bout, waiting) = report_to_answer(db, user, tx, seen, :dispute)
  db.bout = Bout { ..bout, report: Report { ..waiting, is_disputed: true } }
  news.announce(edit db, tx, :disputed)

  text = "{db.name_of(user.id)} disputes the result of the title match."
  notices.send_to_referees(edit tx, :dispute, "A referee is needed", text)
}

// A referee gives the true score, which needn't be the one that was reported.
export mutation decide(
  user: User,
  edit db: State,
  edit tx: Tx,
  seen: Seen<ReportedScore>,
  score: Score,
) {
  claim if succeeds { is_waiting(old db, seen.value) }
  claim if succeeds { outcome_of(db, seen.value.id) == Outcome.played(score) }
  claim if succeeds and old db.line.first() is some(challenger_id) {
    line.loses_only(old db.line, db.line, challenger_id)
  }

  (bout, _) = report_to_answer(db, user, tx, seen, :referee)
  settle(edit db, tx, bout, :played(score))
}

// A referee finds that no match was played. A false report buys the champion no time, and doesn't
// let the challenger use theirs up.
export mutation throw_out(user: User, edit db: State, edit tx: Tx, seen: Seen<ReportedScore>) {
  claim if succeeds { is_waiting(old db, seen.value) }
  claim if succeeds { db.bout?.report is none }

  (bout, _) = report_to_answer(db, user, tx, seen, :referee)
  if db.throw_out_restarts_clock() { db.restart_clock(db.today(tx.now)) }
  if edit db.bout is some(owed) { owed.report = none }
  news.announce(edit db, tx, :threw_out)

  // A new date has its own notice, which a later date replaces.
  effect = if db.bout?.due == bout.due {
    "Your match is still due by the same date."
  } else {
    "The clock has started again."
  }

  text = "{db.name_of(user.id)} threw out the report. {effect}"
  notices.send_to_both(db, edit tx, :report, "A report was thrown out", text)
}

export mutation claim_forfeit(user: User, edit db: State, edit tx: Tx, id: MatchId) {
  claim if succeeds { is_on(old db, id) and outcome_of(db, id) == Outcome.forfeit }
  claim if is_on(old db, id)
      and old db.bout is some(owed)
      and owed.report is none
      and old db.champion_id() is not none {
    succeeds == (old db.line.first() == user.id and old db.today(tx.now) > owed.due)
  }

  bout = bout_to_act_on(db, user, tx, id, :claim_forfeit)
  settle(edit db, tx, bout, :forfeit)
}

// Returns the match that the user was looking at, if it's still on and they may do this to it.
fn bout_to_act_on(db: State, user: User, tx: Tx, id: MatchId, action: BoutAction) -> Bout {
  // A call for the match that's on is refused only if its user may not make it.
  claim if is_on(db, id) and db.bout is some(current) {
    succeeds == (access.bout_refusal(db, user, db.today(tx.now), current, action) is none)
  }

  if id.reign < db.reigns.size() and db.reigns.get(id.reign) is some(ended) {
    name = db.name_of(ended.champion_id)
    fail calls.invalid("{name} has already lost the belt, so that match is over.")
  }

  if db.bout is some(bout) and id == MatchId(db, bout) {
    access.check(access.bout_refusal(db, user, db.today(tx.now), bout, action))
    return bout
  }

  fail calls.invalid("That match has already been decided or called off.")
}

fn report_to_answer(
  db: State,
  user: User,
  tx: Tx,
  seen: Seen<ReportedScore>,
  action: BoutAction,
) -> (Bout, Report) {
  bout = bout_to_act_on(db, user, tx, seen.value.id, action)
  waiting = copy (bout.report else panic("an answer is refused unless there's a report"))
  seen.check_unchanged(ReportedScore { id: MatchId(db, bout), score: waiting.score })
  (bout, waiting)
}

// Win or lose, the challenger's turn is over.
fn settle(edit db: State, tx: Tx, bout: Bout, outcome: Outcome) {
  reign = db.current_reign() else panic("a match has a champion")
  challenger_id = db.challenger_id() else panic("a match has a challenger")

  // The date can go back, if the clock is put right or the time zone is changed.
  today = db.today(tx.now)
  decided_on = if today < reign.began { reign.began } else { today }
  db.results.insert((db.reigns.size(), bout.number), Result { challenger_id, decided_on, outcome })
  line.take_out(edit db, challenger_id)
  if not outcome.is_defense() {
    db.reigns.insert(db.reigns.size() + 1, Reign { champion_id: challenger_id, began: decided_on })
  }

  news.announce(edit db, tx, :settled(reign.champion_id, challenger_id, outcome))
}
