// The title match between the champion and whoever is first in line, as the page shows it.
import time { Date }
import server/backend { Now, User }
import ./access { BoutAction }
import ./outcomes { Score }
import ./players { Player }
import ./state { Bout, State }

// The page sends this back, so that a screen that's out of date can't decide a later match.
pub data MatchId { reign: Int, number: Int }

pub fn MatchId.new(db: State, bout: Bout) -> MatchId {
  MatchId { reign: db.reigns.size(), number: bout.number }
}

// What someone was looking at when they answered a report.
pub data ReportedScore { id: MatchId, score: Score }

pub data WaitingReport {
  reported: ReportedScore,
  reporter: Player,
  is_disputed: Bool,
  throw_out_restarts_clock: Bool,
}

pub data TitleMatch {
  id: MatchId,
  champion: Player,
  challenger: Player,
  due: Date,
  days_left: Int,      // This is 0 on the due date, and negative after it.
  is_claimable: Bool,  // The challenger could take the belt by forfeit now.
  report: WaitingReport?,
  offered: List<BoutAction>,
}

export query current(user: User, db: State, now: Now) -> TitleMatch? {
  (bout, challenger_id, today) = (try db.bout, try db.challenger_id(), db.today(now))
  TitleMatch {
    id: MatchId(db, bout),
    champion: Player(db, user, try db.champion_id()),
    challenger: Player(db, user, challenger_id),
    due: bout.due,
    days_left: time.days_between(today, bout.due),
    is_claimable: access.forfeit_refusal(db, challenger_id, today, bout) is none,
    report: bout.report.map(report => WaitingReport {
      reported: ReportedScore { id: MatchId(db, bout), score: report.score },
      reporter: Player(db, user, report.reporter_id),
      is_disputed: report.is_disputed,
      throw_out_restarts_clock: db.throw_out_restarts_clock(),
    }),
    offered: BoutAction.all.filter(it => access.bout_refusal(db, user, today, bout, it) is none),
  }
}
