// Mail for whoever has to act next, so that nobody loses the belt for not watching the page.
import error
import json { Json }
import smtp
import time { Date }
import zone
import server/jobs
import server/mail
import server/members { Member }
import server/rate
import server/saved_state { Tx }
import ../share/spans { Span }
import ./account_mail
import ./mail_settings { Mailer }
import ./roles { Role }
import ./state { Bout, database, State }

data Notice { user_id: Text, subject: Text, text: Text, topic_key: Text = "" }
Notice is Json { is_saved = true }

data Notices {}

Notices is jobs.Queue {
  name = "notices"
  Value = Notice
}

// What a notice is about. Only the latest word on each is still true.
pub type Topic = due_date | report | dispute | request(player_id: Text) | answer

fn Topic.key_for(self, user_id: Str) -> Text {
  match self {
    :due_date => "{user_id} due date"
    :report => "{user_id} report"
    :dispute => "{user_id} dispute"
    :request(player_id) => "{user_id} request {player_id}"
    :answer => "{user_id} answer"
  }
}

// A request's key ends with its player's id, so with no id it's how all of them begin.
fn Notice.is_about_a_request(self) -> Bool {
  @topic_key.starts_with(Topic.request("").key_for(@user_id))
}

// The mail is saved with the change, so it outlasts a restart, and a refused change sends none.
// Jobs are retried in any order, so it replaces any on the same topic that's still waiting.
pub fn send(edit tx: Tx, user_id: Str, topic: Topic, subject: Str, text: Str) {
  topic_key = topic.key_for(user_id)
  Notices {}.remove_for(edit tx, topic_key)
  Notices {}.add(edit tx, topic_key, Notice { user_id, subject, text, topic_key })
}

pub fn send_to_both(db: State, edit tx: Tx, topic: Topic, subject: Str, text: Str) {
  if db.champion_id() is some(id) { send(edit tx, id, topic, subject, text) }
  if db.challenger_id() is some(id) { send(edit tx, id, topic, subject, text) }
}

pub fn send_to_referees(edit tx: Tx, topic: Topic, subject: Str, text: Str) {
  referees = tx.members.list().items.filter(member => member.role >= Role.referee.rank())
  for referee in referees { send(edit tx, referee.id, topic, subject, text) }
}

// This ends every change, and tells the players if their match is new or its date has moved.
pub fn send_for_bout(earlier: Bout?, db: State, edit tx: Tx) {
  bout = db.bout else return
  champion_id = db.champion_id() else return
  challenger_id = db.challenger_id() else return
  is_new = earlier?.number != bout.number
  if not is_new and earlier?.due == bout.due { return }

  subject = if is_new { "You have a title match" } else { "Your title match has a new due date" }
  players = "{db.name_of(champion_id)} defends the belt against {db.name_of(challenger_id)}"
  send_to_both(db, edit tx, :due_date, subject, "{players} by the end of {spelled_out(bout.due)}.")
}

pub fn spelled_out(day: Date) -> Text { zone.format("%A, %B %-d", day.start_of_day()) }

pub fn spelled_out_days(days: Span) -> Text {
  if days.first == days.last { return spelled_out(days.first) }
  "{spelled_out(days.first)} through {spelled_out(days.last)}"
}

// Sends the notices until the server stops. account_mail logs what's wrong with the settings.
pub fn deliver_all() {
  (mailer, site_url) = account_mail.read_settings() catch _ { return }
  in_order = jobs.Options { max_concurrent_per_owner: 1 }
  Notices {}.run_calls(
    database,
    :one_peer,
    job => deliver(mailer, site_url, job),
    options: in_order,
  )
}

// A player can cause a notice as often as they like. This allows for a match every five minutes.
const mail_per_topic = rate.Rate { name: "notices", n: 12, per: 1h, burst: 20 }

fn deliver(mailer: Mailer, site_url: Href, job: jobs.Job<Notice>) {
  Notice { user_id, subject, text, topic_key } = job.value
  member = reader(user_id) else return

  // A request is private, and its reader may have been demoted while the mail was waiting.
  if job.value.is_about_a_request() and member.role < Role.referee.rank() { return }
  is_retry = job.earlier_tries > 0
  if not is_retry and not rate.spend(mail_per_topic, topic_key, 1) { fail jobs.again_in(1m) }
  mail_to(member, mailer, site_url, subject, text, job.idempotency_key)
}

// Someone who can't sign in gets no mail.
pub fn reader(user_id: Str) -> Member? {
  member = try database.members().get(user_id)
  if member.disabled or member.invited { none } else { member }
}

pub fn mail_to(
  member: Member,
  mailer: Mailer,
  site_url: Href,
  subject: Str,
  text: Str,
  idempotency_key: Str,
) {
  address = smtp.Address.parse_international(member.name)
    else fail jobs.give_up(error.other("a member's address can't be mailed"))

  message = smtp.Mail {
    sender: smtp.Mailbox { name: "The Office Title Belt", address: mailer.sender },
    to: [smtp.Mailbox { name: "", address }],
    subject,
    text: "{text}\n\n{site_url}\n",
  }

  jobs.require_sent(mail.try_send_smtp(mailer.relay, idempotency_key, message))
}
