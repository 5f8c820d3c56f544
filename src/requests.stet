// Asking the referees for a holiday. Each player has one request at a time.
import calls { Seen }
import server/backend { Now, Tx, User }
import server/private_rows { Private }
import ./access
import ./calendar { Span }
import ./holidays { Absence }
import ./notices
import ./players { Player }
import ./roles { Role }
import ./state { HolidayRequest, State }

pub type Reason = state.Reason

pub data ListedRequest {
  absence: Absence,
  player: Player,
  reason: Text,
  is_declined: Bool,
  may_answer: Bool,
}

// The user's own request, and for a referee, the others that are waiting.
export query list(user: User, db: State, now: Now) -> List<ListedRequest> {
  // A refusal could give a request away too, so there's none.
  claim succeeds and every listed in result {
    user.role >= Role.referee.rank()
      or (listed.player.id == user.id and listed.absence.player_id == user.id)
  }

  claim if succeeds and access.request(db, user, user.id) is not none {
    any listed in result { listed.player.id == user.id }
  }

  // After its last day, a request is only its player's to see, and nobody's to answer.
  claim if succeeds {
    every listed in result {
      db.today(now) <= listed.absence.days.last
        or (listed.player.id == user.id and not listed.may_answer)
    }
  }

  db.requests.all().keys().filter_map(player_id => {
    request = try access.request(db, user, player_id)
    if request.is_declined and player_id != user.id { return none }
    ListedRequest {
      absence: Absence { player_id, days: request.days },
      player: Player(db, user, player_id),
      reason: request.reason,
      is_declined: request.is_declined,
      may_answer: access.excusing_refusal(db, user, player_id) is none,
    }
  })
}

export mutation ask(user: User, edit db: State, edit tx: Tx, days: Span, reason: Reason) {
  if db.requests.has(user.id) { fail calls.invalid("Take back your other request first.") }
  holidays.check_days(db, user.id, days, db.today(tx.now))
  db.requests.insert(user.id, Private(user.id, HolidayRequest { days, reason }))

  text = "{db.name_of(user.id)} would like to be excused from {notices.spelled_out(days.first)}."
  notices.send_to_referees(edit tx, :request(user.id), "A holiday to approve", text)
}

export mutation take_back(user: User, edit db: State, seen: Seen<Absence>) {
  _ = seen_request(db, user, user.id, seen)
  db.requests.remove(user.id)
}

// The days become public, and the reason goes with the request.
export mutation approve(user: User, edit db: State, edit tx: Tx, seen: Seen<Absence>) {
  spec asked = seen.value
  spec today = old db.today(old tx.now)
  spec first = if asked.days.first < today { today } else { asked.days.first }
  claim if succeeds {
    db.holidays.row((asked.player_id, first))?.days is some(days)
      and days.first == first
      and days.last == asked.days.last
  }

  request = request_to_answer(db, user, seen)
  holidays.grant(edit db, edit tx, seen.value.player_id, request.days)
  db.requests.remove(seen.value.player_id)
  send_answer(db, edit tx, seen.value.player_id, "approved")
}

export mutation decline(user: User, edit db: State, edit tx: Tx, seen: Seen<Absence>) {
  claim if succeeds { db.today(tx.now) <= seen.value.days.last }

  declined = HolidayRequest { ..request_to_answer(db, user, seen), is_declined: true }
  db.requests.put(seen.value.player_id, Private(seen.value.player_id, declined))
  send_answer(db, edit tx, seen.value.player_id, "declined")
}

fn send_answer(db: State, edit tx: Tx, player_id: Str, verb: Str) {
  text = "{db.name_of(tx.user_id)} has {verb} your holiday."
  notices.send(edit tx, player_id, :answer, "Your holiday was {verb}", text)
}

fn request_to_answer(db: State, user: User, seen: Seen<Absence>) -> HolidayRequest {
  access.check(access.excusing_refusal(db, user, seen.value.player_id))
  request = seen_request(db, user, seen.value.player_id, seen)
  if request.is_declined {
    fail calls.invalid("That request has already been declined.")
  }

  request
}

fn seen_request(db: State, user: User, player_id: Str, seen: Seen<Absence>) -> HolidayRequest {
  request = access.request(db, user, player_id)
    else fail calls.not_found("That request has been approved or taken back.")
  seen.check_unchanged(Absence { player_id, days: request.days })
  request
}
