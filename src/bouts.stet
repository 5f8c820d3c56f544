// The title match, or bout, that the champion owes to the challenger, as the page shows it.
import time { Date }
import server/backend { Now, User }
import ../share/names { Name }
import ./access { BoutAction }
import ./calendar { Weekday }
import ./outcomes { Score }
import ./players { Player }
import ./state { Bout, State }

// The page sends this back, so that a screen that's out of date can't decide a later match.
pub data MatchId { reign: Int, number: Int }

pub fn MatchId.new(db: State, bout: Bout) -> MatchId {
  MatchId { reign: db.reigns.size(), number: bout.number }
}

// What someone was looking at when they answered a report.
pub data ReportedScore { id: MatchId, score: Score }

pub data WaitingReport {
  reported: ReportedScore,
  reporter: Player,
  is_disputed: Bool,
  holds_off_forfeit: Bool,  // Without it, the challenger could take the belt now.
  throw_out_restarts_clock: Bool,
}

// A reason why today isn't a playing day.
pub type Stoppage = closure(name: Name) | weekday(Weekday) | away(name: Name, until: Date)

pub data TitleMatch {
  id: MatchId,
  champion: Player,
  challenger: Player,
  due: Date,
  days_left: Int,  // The playing days after today. Once it's overdue, minus the calendar days.
  stoppages: List<Stoppage>,
  is_claimable: Bool,  // The challenger could take the belt by forfeit now.
  report: WaitingReport?,
  offered: List<BoutAction>,
}

export query current(user: User, db: State, now: Now) -> TitleMatch? {
  claim if succeeds and result is some(shown) and db.bout is some(owed) {
    shown.due == owed.due
      and if owed.set_on <= db.today(now) <= owed.due {
        shown.days_left == db.playing_days_after(owed, db.today(now))
      }
  }

  (bout, challenger_id, today) = (try db.bout, try db.challenger_id(), db.today(now))
  is_overdue = today > bout.due
  TitleMatch {
    id: MatchId(db, bout),
    champion: Player(db, user, try db.champion_id()),
    challenger: Player(db, user, challenger_id),
    due: bout.due,
    days_left: if is_overdue {
      time.days_between(today, bout.due)
    } else {
      db.playing_days_left(bout, today)
    },
    stoppages: if is_overdue { [] } else { stoppages_on(db, bout, today) },
    is_claimable: access.is_forfeit_open(db, today, bout),
    report: bout.report.map(report => WaitingReport {
      reported: ReportedScore { id: MatchId(db, bout), score: report.score },
      reporter: Player(db, user, report.reporter_id),
      is_disputed: report.is_disputed,
      holds_off_forfeit: access.report_holds_off_forfeit(db, today, bout),
      throw_out_restarts_clock: db.throw_out_restarts_clock(),
    }),
    offered: BoutAction.all.filter(it => access.bout_refusal(db, user, today, bout, it) is none),
  }
}

fn stoppages_on(db: State, bout: Bout, today: Date) -> List<Stoppage> {
  var found = List<Stoppage>()
  for closure in db.closures.all().values() {
    if closure.days.has_day(today.day_number()) { found.push(:closure(Name(closure.name))) }
  }

  weekday = calendar.weekday_on(today.day_number())
  if not bout.weekdays.has(weekday) { found.push(:weekday(weekday)) }
  for player in [db.champion_id(), db.challenger_id()] {
    if player is some(id) and away_until(db, id, today) is some(last) {
      found.push(:away(db.name_of(id), last))
    }
  }

  found
}

// The last day of a player's absence, or none if they're here today. Their holidays come in order,
// and one may run on from another.
fn away_until(db: State, player_id: Str, today: Date) -> Date? {
  var until: Date? = none
  for days in db.holidays_of(player_id) {
    next_day = if until is some(last) { last.day_number() + 1 } else { today.day_number() }
    if days.has_day(next_day) { until = days.last }
  }

  until
}
