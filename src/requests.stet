// Asking the referees for a holiday. Each player has one request at a time.
import calls { Seen }
import time { Date }
import server/backend { Now, Tx, User }
import server/private_rows { Private }
import ../share/spans { Span }
import ./access
import ./calendar
import ./holidays { Absence }
import ./notices
import ./players { Player }
import ./roles { Role }
import ./state { HolidayRequest, Reason, State }

pub data ListedRequest {
  absence: Absence,
  player: Player,
  reason: Text,
  is_declined: Bool,
  is_expired: Bool,  // Its last day passed with no answer.
  may_answer: Bool,
}

// The user's own request, and for a referee, the others that are waiting.
export query list(user: User, db: State, now: Now) -> List<ListedRequest> {
  // A refusal could give a request away too, so there's none.
  claim succeeds and every listed in result {
    user.role >= Role.referee.rank()
      or (listed.player.id == user.id and listed.absence.player_id == user.id)
  }

  claim if succeeds and access.request(db, user, user.id) is not none {
    any listed in result { listed.player.id == user.id }
  }

  // After its last day, a request is only its player's to see, and nobody's to answer.
  claim if succeeds {
    every listed in result {
      db.today(now) <= listed.absence.days.last
        or (listed.player.id == user.id and not listed.may_answer)
    }
  }

  (today, player_ids) = (db.today(now), db.requests.all().keys())
  prove if access.request(db, user, user.id) is not none { player_ids.has(user.id) }
  player_ids.filter_map(player_id => {
    request = try access.request(db, user, player_id)
    is_waiting = why_unanswerable(request, today) is none
    if not is_waiting and player_id != user.id { return none }
    ListedRequest {
      absence: Absence { player_id, days: request.days },
      player: Player(db, user, player_id),
      reason: request.reason,
      is_declined: request.is_declined,
      is_expired: not is_waiting and not request.is_declined,
      may_answer: is_waiting and access.excusing_refusal(db, user, player_id) is none,
    }
  })
}

export mutation ask(user: User, edit db: State, edit tx: Tx, days: Span, reason: Reason) {
  if db.requests.has(user.id) { fail calls.invalid("Take back your other request first.") }
  holidays.check_days(db, user.id, days, db.today(tx.now))
  db.requests.insert(user.id, Private(user.id, HolidayRequest { days, reason }))

  text = "{db.name_of(user.id)} would like to be excused from {calendar.spelled_out(days.first)}."
  notices.send_to_referees(edit tx, :request(user.id), "A holiday to approve", text)
}

// This also dismisses a request that was declined or has expired.
export mutation take_back(user: User, edit db: State, seen: Seen<Absence>) {
  claim notices.send never called

  _ = seen_request(db, user, user.id, seen)
  db.requests.remove(user.id)
}

// Its days from today on become public, and the reason goes with the request.
export mutation approve(user: User, edit db: State, edit tx: Tx, seen: Seen<Absence>) {
  spec asked = seen.value
  spec answered_on = old db.today(old tx.now)
  spec first = if asked.days.first < answered_on { answered_on } else { asked.days.first }
  claim if succeeds {
    db.holidays.row((asked.player_id, first))?.days is some(days)
      and days.first == first
      and days.last == asked.days.last
  }

  today = db.today(tx.now)
  days_left = request_to_answer(db, user, today, seen).days.part_from(today)
  prove days_left.first == first and days_left.last == asked.days.last
  holidays.grant(edit db, edit tx, seen.value.player_id, days_left)
  db.requests.remove(seen.value.player_id)

  text =
    "{db.name_of(user.id)} has approved your holiday for {calendar.spelled_out_days(days_left)}."
  notices.send(edit tx, seen.value.player_id, :answer, "Your holiday was approved", text)
}

export mutation decline(user: User, edit db: State, edit tx: Tx, seen: Seen<Absence>) {
  claim if succeeds { db.today(tx.now) <= seen.value.days.last }
  claim before notices.send(_, recipient_id) { recipient_id == seen.value.player_id }

  declined = HolidayRequest {
    ..request_to_answer(db, user, db.today(tx.now), seen),
    is_declined: true,
  }

  db.requests.put(seen.value.player_id, Private(seen.value.player_id, declined))

  text = "{db.name_of(user.id)} has declined your holiday."
  notices.send(edit tx, seen.value.player_id, :answer, "Your holiday was declined", text)
}

// This is none while the request is waiting.
fn why_unanswerable(request: HolidayRequest, today: Date) -> Text? {
  if request.is_declined { return "That request has already been declined." }
  if request.days.last < today {
    return "That request has expired, since its last day has passed."
  }

  none
}

fn request_to_answer(db: State, user: User, today: Date, seen: Seen<Absence>) -> HolidayRequest {
  access.check(access.excusing_refusal(db, user, seen.value.player_id))
  request = seen_request(db, user, seen.value.player_id, seen)
  if why_unanswerable(request, today) is some(reason) { fail calls.invalid(reason) }
  request
}

fn seen_request(db: State, user: User, player_id: Str, seen: Seen<Absence>) -> HolidayRequest {
  request = access.request(db, user, player_id)
    else fail calls.not_found("That request has been approved or taken back.")
  seen.check_unchanged(Absence { player_id, days: request.days })
  request
}
