// Excused holidays, which stop the clock of any match that their player is in.
import calls { Seen }
import time { Date }
import server/backend { Now, Tx, User }
import ../share/names { Name }
import ../share/spans { Span }
import ./access
import ./news
import ./players { Player }
import ./state { Holiday, State }

pub data Absence { player_id: Text, days: Span }
pub data ListedHoliday { absence: Absence, player: Player, referee: Name, may_end: Bool }
pub data Holidays { today: Date, excused: List<ListedHoliday>, may_excuse: Bool }

// The holidays that aren't over, soonest first.
export query upcoming(user: User, db: State, now: Now) -> Holidays {
  today = db.today(now)
  var excused = List<ListedHoliday>()
  for row in db.holidays.all() {
    (player_id, holiday) = (row.key().0, row.value())
    if holiday.days.last < today { continue }
    excused.push(ListedHoliday {
      absence: Absence { player_id, days: holiday.days },
      player: Player(db, user, player_id),
      referee: db.name_of(holiday.referee_id),
      may_end: holiday.days.has_days_to_cancel(today)
        and access.excusing_refusal(db, user, player_id) is none,
    })
  }

  excused.sort_by(it => (it.absence.days.first, Str(it.player.name)))
  Holidays { today, excused, may_excuse: access.refereeing_refusal(db, user) is none }
}

export mutation excuse(user: User, edit db: State, edit tx: Tx, player_id: Text, days: Span) {
  claim if succeeds { db.holidays.row((player_id, days.first))?.days == days }

  access.check(access.excusing_refusal(db, user, player_id))
  grant(edit db, edit tx, player_id, days)
}

pub fn grant(edit db: State, edit tx: Tx, player_id: Str, days: Span) {
  claim if succeeds { state.keeps_due_date_fair(old db, db, db.today(tx.now)) }
  claim if succeeds { db.holidays.row((player_id, days.first))?.days == days }

  today = db.today(tx.now)
  players.check_active(tx, player_id)
  check_days(db, player_id, days, today)
  db.holidays.insert((player_id, days.first), Holiday { days, referee_id: tx.user_id })
  db.reschedule(today)
  proof state.rescheduling_is_fair(old db, db, today)
  news.announce(edit db, tx, :excused(player_id, days))
}

pub fn check_days(db: State, player_id: Str, days: Span, today: Date) {
  if days.first < today {
    fail calls.invalid("A holiday has to be excused beforehand, so it can't start before today.")
  }

  if db.holidays_of(player_id).any(other => other.overlaps(days)) {
    fail calls.invalid("Some of those days are already excused.")
  }
}

// Cancels the rest of a holiday.
export mutation end(user: User, edit db: State, edit tx: Tx, seen: Seen<Absence>) {
  claim if succeeds { state.keeps_due_date_fair(old db, db, db.today(tx.now)) }

  Absence { player_id, days } = seen.value
  access.check(access.excusing_refusal(db, user, player_id))
  key = (player_id, days.first)
  holiday = db.holidays.get(key) else fail calls.not_found("That holiday has been canceled.")
  seen.check_unchanged(Absence { player_id, days: holiday.days })

  today = db.today(tx.now)
  if not holiday.days.has_days_to_cancel(today) {
    fail calls.invalid("That holiday has no days left to cancel.")
  }

  match holiday.days.kept_if_canceled(today) {
    some(kept_days) => db.holidays.put(key, Holiday { ..holiday, days: kept_days })
    none => db.holidays.remove(key)
  }

  db.reschedule(today)
  proof state.rescheduling_is_fair(old db, db, today)
  news.announce(edit db, tx, :ended_holiday(player_id))
}
