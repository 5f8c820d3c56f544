// The rules of NOTES.md. They run after every change, and if one is broken, nothing is saved. Each
// `proved require` also has the prover show that no mutation can break its rule.
//
// The files in rules/ say what each one means. They're the last defense, so they don't ask
// access.stet, which gives people their refusals.
part of state

pub State is saved_state.Stored {
  keeps_members = true
  keeps_jobs = true
  staff_role = Role.referee.rank()  // The lowest rank for an export that takes `Staff`.

  fn add_to_change(before: State, edit after: State, edit tx: Tx) {
    after.set_next_bout(before, tx.now)
    notices.send_for_bout(before.bout, after, edit tx)
    reminders.drop_outdated(before.bout, after.bout, edit tx)
  }

  fn rules(before: State, after: State, edit tx: Tx) {
    // A new field won't compile until it's listed here, as a reminder to give it a rule.
    State {
      names: _,
      reigns: _,
      results: _,
      line: _,
      bout: _,
      bouts_set: _,
      house_rules: _,
      holidays: _,
      closures: _,
      requests: _,
      news: _,
      unreminded: _,
      last_round: _,
      reminded: _,
    } = after

    history = tx.keeps_rule("the history is never changed", history_is_fixed(before, after))
    proved require history

    succession = tx.keeps_rule("reigns never overlap", reigns_follow_on(before, after))
    proved require succession

    naming = tx.keeps_rule("a referee names the first champion", is_fairly_named(before, after, tx))
    proved require naming

    passing = tx.keeps_rule("the belt goes to the winner", belt_follows_results(before, after))
    proved require passing

    order = tx.keeps_rule("nobody jumps the line", line_keeps_order(before, after, tx))
    proved require order

    places = tx.keeps_rule("nobody is pushed out of the line", places_are_kept(before, after, tx))
    proved require places

    fresh = tx.keeps_rule("each match starts afresh", bouts_start_afresh(before, after, tx))
    proved require fresh

    reports = tx.keeps_rule("reports are the players' own", reports_are_honest(before, after, tx))
    proved require reports

    restart =
      tx.keeps_rule("a false report costs no time", restart_gives_full_time(before, after, tx))
    proved require restart

    agreement = tx.keeps_rule("every result is earned", results_are_earned(before, after, tx))
    proved require agreement

    deadline = tx.keeps_rule("a due date only moves beforehand", due_date_holds(before, after, tx))
    proved require deadline

    excuses = tx.keeps_rule("holidays are excused beforehand", holidays_are_fair(before, after, tx))
    proved require excuses

    closing = tx.keeps_rule("closures are set beforehand", closures_are_fair(before, after, tx))
    proved require closing

    asking = tx.keeps_rule("a request is its player's own", requests_are_own(before, after, tx))
    proved require asking

    secrecy = tx.keeps_rule("a request leaves no trace", requests_leave_no_trace(before, after))
    proved require secrecy

    house = tx.keeps_rule("a referee sets the house rules", house_is_fair(before, after, tx))
    proved require house

    dates = tx.keeps_rule("the history is dated truly", history_is_dated_today(before, after, tx))
    proved require dates

    signed = tx.keeps_rule("the news says who acted, and when", news_is_signed(before, after, tx))
    proved require signed

    reminding = tx.keeps_rule(
      "a reminder is for the match that's on",
      reminders_are_current(before, after, tx),
    )
    proved require reminding

    switching =
      tx.keeps_rule("people switch their own reminders", switches_are_own(before, after, tx))
    proved require switching

    // This proof rests on the last of the invariants.
    no_surprise =
      is_restart(before, after, tx) or overdue_is_unchanged(before, after, before.today(tx.now))
    tx.guard_rule("only time makes a match overdue", no_surprise)
    if not tx.skips_proof {
      proved require if before.is_due_truly() { no_surprise }
    }

    // These aren't proved. They come last, or the proofs above would have to search through them.
    tx.guard_rule("only a referee can set someone else's name", names_are_own(before, after, tx))
    tx.guard_rule("nobody is given another player's name", new_names_are_free(before, after))
    tx.guard_rule("a new name is readable", new_names_are_readable(before, after))
  }

  // These are true of an empty State, and each change keeps them true. A new release also tests
  // them on the rows that it starts with.
  fn invariants(before: State, after: State, edit checks: saved_state.Checks) {
    stays_sound = after.has_sound_line() or not before.has_sound_line()
    one_place = checks.keeps_rule("everyone has one place at most", stays_sound)
    proved require one_place

    stays_owed = after.owes_a_bout_when_challenged() or not before.owes_a_bout_when_challenged()
    no_dodging = checks.keeps_rule("the champion owes a match to whoever is first", stays_owed)
    proved require no_dodging

    stays_true = after.has_true_due_date() or not before.has_true_due_date()
    counted = checks.keeps_rule("a match is due when its days have been counted", stays_true)
    proved require counted
  }
}
