// Mail about a proposal, so that nobody comes to the stable for a ride that has been called off.
import error
import smtp
import server/backend { Tx }
import server/jobs
import server/mail
import ./account_mail
import ./mail_settings { Mailer }
import ./news_words
import ./notice { Notice }
import ./state { State, database }

data Notices {}

Notices is jobs.Queue {
  name = "notices"
  Value = Notice
}

// The mail is only sent if the change is saved.
pub fn queue(edit db: State, edit tx: Tx, notice: Notice) {
  Notices {}.add(edit tx, notice.member_id, notice)

  // `send` drops a mail to someone who is disabled.
  if not db.disabled.has(notice.member_id) {
    db.mailed.put((notice.member_id, notice.proposal_id), tx.now)
  }
}

// A time that's still to come was saved by a wrong clock, and doesn't count.
pub fn was_sent_lately(db: State, member_id: Str, proposal_id: Str, now: Moment) -> Bool {
  db.mailed.get((member_id, proposal_id)) is some(last) and last <= now < last + 24h
}

// Sends the mail until the server stops. account_mail logs what's wrong with the settings.
pub fn send_queued() {
  (mailer, site_url) = account_mail.read_settings() catch _ { return }

  // One at a time for each member, so that a mail that's on its way isn't overtaken by later news.
  options = jobs.Options { max_concurrent_per_owner: 1 }
  Notices {}.run_calls(database, :one_peer, job => send(mailer, site_url, job), options: options)
}

fn send(mailer: Mailer, site_url: Href, job: jobs.Job<Notice>) {
  member = database.members().get(job.value.member_id) else return
  if member.disabled { return }
  address =
    smtp.Address.parse_international(member.name) else fail jobs.give_up(error.other("bad address"))

  link: Href = "{site_url}/proposals/{job.value.proposal_id}"
  (subject, text) = news_words.as_sent(database.state(), job.value, link)
  message = smtp.Mail {
    sender: smtp.Mailbox { name: "Share My Horse", address: mailer.sender },
    to: [smtp.Mailbox { name: "", address }],
    subject,
    text,
  }

  jobs.require_sent(mail.try_send_smtp(mailer.relay, job.idempotency_key, message))
}
