// The mail that warns people as a match runs out of days, and on the day after it has.
import json { Json }
import time { Date }
import server/backend { User }
import server/jobs
import server/members { Member }
import server/saved_state { Tx }
import ./access
import ./account_mail
import ./calendar
import ./mail_settings { Mailer }
import ./postman
import ./roles { Role }
import ./state { Bout, database, Round, State }

// ## Who is reminded

export query are_on(user: User, db: State) -> Bool { not db.unreminded.has(user.id) }

export mutation switch(user: User, edit db: State, is_on: Bool) {
  claim succeeds and db.unreminded.has(user.id) != is_on

  if is_on { db.unreminded.remove(user.id) } else { db.unreminded.put(user.id, ()) }
}

table Nudge | subject: Str {
  play      | "Time to play your title match"
  answer    | "A result is waiting for your answer"
  forfeit   | "The belt can be claimed by forfeit"
  rule      | "An overdue match needs a referee"
}

fn nudge_for(db: State, bout: Bout, today: Date, member: Member) -> Nudge? {
  spec is_on = db.champion_id() is not none and not db.line.is_empty()
  spec is_player = db.champion_id() == member.id or db.line.first() == member.id
  spec is_nearly_due = bout.set_on < today <= bout.due
    and db.is_playing_day(bout, today)
    and db.playing_days_after(bout, today) <= 1
  spec is_day_after = today.day_number() == bout.due.day_number() + 1
  claim if is_on {
    (result == Nudge.play) == (is_player and is_nearly_due and bout.report is none)
  }

  claim if is_on {
    (result == Nudge.answer)
      == (is_player
        and is_nearly_due
        and bout.report is some(waiting)
        and not waiting.is_disputed
        and waiting.reporter_id != member.id)
  }

  claim if is_on {
    (result == Nudge.rule)
      == (is_day_after
        and bout.report is not none
        and not is_player
        and member.role >= Role.referee.rank())
  }

  claim if db.challenger_id() is some(rival_id) {
    (result == Nudge.forfeit)
      == (is_day_after and is_player and access.forfeit_refusal(db, rival_id, today, bout) is none)
  }

  challenger_id = try db.challenger_id()
  is_playing = db.champion_id() == member.id or challenger_id == member.id
  if time.days_between(bout.due, today) == 1 {
    if is_playing and access.is_forfeit_open(db, today, bout) { return :forfeit }

    return if bout.report is not none and access.may_referee(db, member) { :rule } else { none }
  }

  if not is_playing or not db.is_match_day(bout, today) or db.playing_days_left(bout, today) > 1 {
    return none
  }

  report = bout.report else return :play
  if report.is_disputed or report.reporter_id == member.id { none } else { :answer }
}

fn wording(db: State, bout: Bout, nudge: Nudge) -> Text {
  champion = db.name_of(db.champion_id() else panic("a match has a champion"))
  challenger = db.name_of(db.challenger_id() else panic("a match has a challenger"))
  (pair, due) = ("{champion} vs {challenger}", "due by the end of {calendar.spelled_out(bout.due)}")
  match nudge {
    :play => "{pair} is {due}. Please play it, and report the result."
    :answer => "{pair} is {due}. Please answer the report that's waiting."
    :forfeit => "{pair} was {due}. {challenger} can claim the belt by forfeit."
    :rule => "{pair} was {due}. A report is waiting, and you can rule on it."
  }
}

// ## The morning's round

const round_hour = 9

// A referee can change the time zone, so the round can't be scheduled in one. But in every zone,
// 09:00 falls on one of UTC's quarter hours. A turn that's missed is made up for at the next start.
const turn = 15m

pub fn hold_rounds() { jobs.every(database, "reminders", turn, hold_round) }

// Only today's round is ever held, so a day that the server missed is never caught up.
fn hold_round(edit db: State, edit tx: Tx) {
  today = db.today(tx.now)
  if not is_in_hours(db, today, tx.now) { return }

  // A new time zone can bring another 09:00 on the same date, or a new date after the last round.
  if db.last_round is some(last) and last.day == today and is_in_hours(db, today, last.at) {
    return
  }

  db.last_round = Round { at: tx.now, day: today }

  bout = copy (db.bout else return)
  for member in tx.members.list().items {
    invariant every key: (Int, Date, Text) {
      db.reminded.row(key) == (old db.reminded).row(key)
        or ((old db.reminded).row(key) is none
          and db.reminded.row(key) == bout.due
          and key.0 == bout.number
          and key.1 == today
          and not db.unreminded.has(key.2))
    }

    nudge = nudge_for(db, bout, today, member) else continue
    remind(edit db, edit tx, bout, today, member.id, nudge)
  }
}

// Whether that moment is on that date in the office, at 09:00 or later.
fn is_in_hours(db: State, day: Date, moment: Moment) -> Bool {
  local = calendar.time_in(db.house_rules.time_zone, moment)
  local.date == day and local.time.hour >= round_hour
}

fn remind(edit db: State, edit tx: Tx, bout: Bout, day: Date, user_id: Str, nudge: Nudge) {
  key: (Int, Date, Text) = (bout.number, day, user_id)
  if db.unreminded.has(user_id) or db.reminded.has(key) { return }
  db.reminded.insert(key, bout.due)
  Reminders {}.add(edit tx, owner, Reminder {
    user_id,
    match_number: bout.number,
    due: bout.due,
    day,
    subject: nudge.subject,
    text: wording(db, bout, nudge),
  })
}

// ## Sending them

data Reminder { user_id: Text, match_number: Int, due: Date, day: Date, subject: Text, text: Text }
Reminder is Json { is_saved = true }

data Reminders {}

Reminders is jobs.Queue {
  name = "reminders"
  Value = Reminder
}

// All the jobs have one owner, so that they can be dropped together.
const owner = "the title match"

// This ends every change, so a reminder stays dropped even if its due date comes back.
pub fn drop_outdated(earlier: Bout?, later: Bout?, edit tx: Tx) {
  if earlier?.number != later?.number or earlier?.due != later?.due {
    Reminders {}.remove_for(edit tx, owner)
  }
}

// Sends the reminders until the server stops. account_mail logs what's wrong with the settings.
pub fn deliver_all() {
  (mailer, site_url) = account_mail.read_settings() catch _ { return }
  Reminders {}.run_calls(database, :one_peer, job => deliver(mailer, site_url, job))
}

fn deliver(mailer: Mailer, site_url: Href, job: jobs.Job<Reminder>) {
  claim before postman.mail_to(_) { last still_stands(_, job.value, _) returned true }

  (db, now) = (database.state(), Clock.now())
  if not still_stands(db, job.value, now) { return }

  // A new time zone can put the date back to one that has had its reminder.
  if db.today(now) < job.value.day { fail jobs.again_in(1m) }
  member = postman.reader(job.value.user_id) else return
  postman.mail_to(member, mailer, site_url, job.value.subject, job.value.text, job.idempotency_key)
}

fn still_stands(db: State, reminder: Reminder, now: Moment) -> Bool {
  claim if result {
    db.bout?.number == reminder.match_number and db.bout?.due == reminder.due
  }

  claim if db.today(now) > reminder.day { not result }

  bout = db.bout else return false
  bout.number == reminder.match_number
    and bout.due == reminder.due
    and db.today(now) <= reminder.day
    and not db.unreminded.has(reminder.user_id)
}
