// The queue of mail for whoever has to act next, so that nobody loses the belt for not watching the
// page.
import json { Json }
import server/jobs
import server/rate
import server/saved_state { Tx }
import ./access
import ./account_mail
import ./calendar
import ./mail_settings { Mailer }
import ./postman
import ./state { Bout, database, State }

data Notice { user_id: Text, subject: Text, text: Text, topic_key: Text = "" }
Notice is Json { is_saved = true }

data Notices {}

Notices is jobs.Queue {
  name = "notices"
  Value = Notice
}

// What a notice is about. Only the latest word on each is still true.
pub type Topic = due_date | report | dispute | request(player_id: Text) | answer

// Waiting mail is saved under this key, so its wording has to stay as it is.
fn Topic.key_for(self, user_id: Str) -> Text {
  match self {
    :due_date => "{user_id} due date"
    :report => "{user_id} report"
    :dispute => "{user_id} dispute"
    :request(player_id) => "{user_id} request {player_id}"
    :answer => "{user_id} answer"
  }
}

// This is none for mail from before notices had topics.
fn Topic.from_key(key: Str, user_id: Str) -> Topic? {
  words = try key.strip_prefix("{user_id} ")
  if words.strip_prefix("request ") is some(player_id) { return :request(player_id) }
  match words {
    "due date" => :due_date
    "report" => :report
    "dispute" => :dispute
    "answer" => :answer
    else => none
  }
}

// A request's mail stays private only if its topic is read back from its key.
pub proof fn topic_reads_back(topic: Topic, user_id: Str) {
  claim Topic.from_key(topic.key_for(user_id), user_id) == topic
}

// The mail is saved with the change, so it outlasts a restart, and a refused change sends none.
// Jobs are retried in any order, so it replaces any on the same topic that's still waiting.
pub fn send(edit tx: Tx, user_id: Str, topic: Topic, subject: Str, text: Str) {
  topic_key = topic.key_for(user_id)
  Notices {}.remove_for(edit tx, topic_key)
  Notices {}.add(edit tx, topic_key, Notice { user_id, subject, text, topic_key })
}

pub fn send_to_both(db: State, edit tx: Tx, topic: Topic, subject: Str, text: Str) {
  if db.champion_id() is some(id) { send(edit tx, id, topic, subject, text) }
  if db.challenger_id() is some(id) { send(edit tx, id, topic, subject, text) }
}

pub fn send_to_referees(edit tx: Tx, topic: Topic, subject: Str, text: Str) {
  referees = tx.members.list().items.filter(access.is_referee)
  for referee in referees { send(edit tx, referee.id, topic, subject, text) }
}

// This ends every change, and tells the players if their match is new or its date has moved.
pub fn send_for_bout(earlier: Bout?, db: State, edit tx: Tx) {
  bout = db.bout else return
  champion_id = db.champion_id() else return
  challenger_id = db.challenger_id() else return
  is_new = earlier?.number != bout.number
  if not is_new and earlier?.due == bout.due { return }

  subject = if is_new { "You have a title match" } else { "Your title match has a new due date" }
  players = "{db.name_of(champion_id)} defends the belt against {db.name_of(challenger_id)}"
  text = "{players} by the end of {calendar.spelled_out(bout.due)}."
  send_to_both(db, edit tx, :due_date, subject, text)
}

// Sends the notices until the server stops. account_mail logs what's wrong with the settings.
pub fn deliver_all() {
  (mailer, site_url) = account_mail.read_settings() catch _ { return }
  in_order = jobs.Options { max_concurrent_per_owner: 1 }
  Notices {}.run_calls(
    database,
    :one_peer,
    job => deliver(mailer, site_url, job),
    options: in_order,
  )
}

// A player can cause a notice as often as they like. This allows for a match every five minutes.
const mail_per_topic = rate.Rate { name: "notices", n: 12, per: 1h, burst: 20 }

fn deliver(mailer: Mailer, site_url: Href, job: jobs.Job<Notice>) {
  Notice { user_id, subject, text, topic_key } = job.value
  member = postman.reader(user_id) else return

  // A request is private, and its reader may have been demoted while the mail was waiting.
  is_about_a_request = Topic.from_key(topic_key, user_id) is some(:request(_))
  if is_about_a_request and not access.may_hear_of_requests(member) { return }
  is_retry = job.earlier_tries > 0
  if not is_retry and not rate.spend(mail_per_topic, topic_key, 1) { fail jobs.again_in(1m) }
  postman.mail_to(member, mailer, site_url, subject, text, job.idempotency_key)
}
