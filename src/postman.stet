// Hands a notice or a reminder to the mail relay.
import error
import smtp
import server/jobs
import server/mail
import server/members { Member }
import ./mail_settings { Mailer }
import ./state { database }

// Someone who can't sign in gets no mail.
pub fn reader(user_id: Str) -> Member? {
  member = try database.members().get(user_id)
  if member.disabled or member.invited { none } else { member }
}

pub fn mail_to(
  member: Member,
  mailer: Mailer,
  site_url: Href,
  subject: Str,
  text: Str,
  idempotency_key: Str,
) {
  address = smtp.Address.parse_international(member.name)
    else fail jobs.give_up(error.other("a member's address can't be mailed"))

  message = smtp.Mail {
    sender: smtp.Mailbox { name: "The Office Title Belt", address: mailer.sender },
    to: [smtp.Mailbox { name: "", address }],
    subject,
    text: "{text}\n\n{site_url}\n",
  }

  jobs.require_sent(mail.try_send_smtp(mailer.relay, idempotency_key, message))
}
