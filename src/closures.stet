// Closures of the whole office, which stop the clock of every match.
import calls { Seen }
import time { Date }
import server/backend { Now, Tx, User }
import ../share/spans { Span }
import ./access
import ./allowed_names { ClosureName }
import ./news
import ./state { Closure, State }

// This isn't a Span, whose refusal speaks of a holiday.
pub data Shutdown { name: ClosureName, first: Date, last: Date }
  where 0 <= time.days_between(first, last) < 60, "A closure lasts from 1 to 60 days."

fn Shutdown.new(closure: Closure) -> Shutdown {
  Shutdown { name: closure.name, first: closure.days.first, last: closure.days.last }
}

pub data ListedClosure { shutdown: Shutdown, has_begun: Bool, may_end: Bool }
pub data Closures { listed: List<ListedClosure>, may_close: Bool }

// The closures that aren't over, soonest first.
export query upcoming(user: User, db: State, now: Now) -> Closures {
  (today, may_close) = (db.today(now), access.refereeing_refusal(db, user) is none)
  listed = db.closures.all()
    .values()
    .filter(it => today <= it.days.last)
    .map(closure => ListedClosure {
      shutdown: Shutdown(closure),
      has_begun: closure.days.has_begun(today),
      may_end: may_close and closure.days.has_days_to_cancel(today),
    })

  Closures { listed, may_close }
}

export mutation close(user: User, edit db: State, edit tx: Tx, shutdown: Shutdown) {
  claim if succeeds { state.keeps_due_date_fair(old db, db, db.today(tx.now)) }
  claim if succeeds {
    db.closures.row(shutdown.first) is some(saved)
      and saved.name == shutdown.name
      and saved.days.first == shutdown.first
      and saved.days.last == shutdown.last
  }

  access.check(access.refereeing_refusal(db, user))
  allowed_names.check_readable(shutdown.name)
  (today, days) = (db.today(tx.now), Span { first: shutdown.first, last: shutdown.last })
  if days.first < today { fail calls.invalid("A closure can't start before today.") }
  if db.closed_days().any(other => other.overlaps(days)) {
    fail calls.invalid("Some of those days are already in a closure.")
  }

  closure = Closure { name: shutdown.name, days }
  db.closures.insert(days.first, closure)
  db.reschedule(today)
  proof state.rescheduling_is_fair(old db, db, today)
  news.announce(edit db, tx, :closed(closure))
}

// Cancels the rest of a closure.
export mutation end(user: User, edit db: State, edit tx: Tx, seen: Seen<Shutdown>) {
  claim if succeeds { state.keeps_due_date_fair(old db, db, db.today(tx.now)) }
  claim if succeeds and db.closures.row(seen.value.first) is some(kept) {
    kept.days.last == db.today(tx.now)
  }

  access.check(access.refereeing_refusal(db, user))
  first = seen.value.first
  closure = db.closures.get(first) else fail calls.not_found("That closure has been canceled.")
  seen.check_unchanged(Shutdown(closure))

  today = db.today(tx.now)
  if not closure.days.has_days_to_cancel(today) {
    fail calls.invalid("That closure has no days left to cancel.")
  }

  match closure.days.kept_if_canceled(today) {
    some(kept_days) => db.closures.put(first, Closure { ..closure, days: kept_days })
    none => db.closures.remove(first)
  }

  db.reschedule(today)
  proof state.rescheduling_is_fair(old db, db, today)
  news.announce(edit db, tx, :ended_closure(closure.name))
}
