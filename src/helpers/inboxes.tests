// The mail that the server has sent since a checkpoint.
import server/scenarios { Checkpoint, OutgoingCall, checkpoint, wait }

// One person's mail, oldest first.
pub fn inbox(since: Checkpoint, name: Str) -> List<OutgoingCall> {
  since.outgoing_calls("MAIL {name.lower_ascii()}@example.com")
}

pub fn subjects(since: Checkpoint, name: Str) -> List<Text> {
  inbox(since, name).map(it => it.header("subject"))
}

// All that a mail has to say is on this line. A link or a sign-off follows.
pub fn first_line(mail: OutgoingCall) -> Text { copy mail.body.lines()[0] }

// The first line of the person's last mail, or of their last one that has the words in `about`.
pub fn last_told(since: Checkpoint, name: Str, about: Str = "") -> Text? {
  mails = inbox(since, name)
  first_line(try mails.last_where(it => it.body.contains(about)))
}

// What each person was last told, for those who have had mail.
pub fn mail_since(since: Checkpoint) -> List<Text> {
  ["admin", "ann", "bo", "cy", "di"].filter_map(name => "{name}: {try last_told(since, name)}")
}

// The same, for just the mail that this step causes.
pub fn mail_from<E>(step: fn() fails E) -> List<Text> {
  wait(10s)
  since = checkpoint()
  step()
  wait(10s)
  mail_since(since)
}
