// Mail about a proposal, so that nobody comes to the stable for a ride that has been called off.
import error
import json { Json }
import smtp
import server/backend { Tx }
import server/jobs
import server/mail
import ./account_mail
import ./mail_settings { Mailer }
import ./state { database }

data Notice { member_id: Text, proposal_id: Text, headline: Text }

Notice is Json { is_saved = true }

data Notices {}

Notices is jobs.Queue {
  name = "notices"
  Value = Notice
}

// The mail is only sent if the change is saved.
pub fn queue(edit tx: Tx, member_id: Str, proposal_id: Str, headline: Str) {
  Notices {}.add(edit tx, member_id, Notice { member_id, proposal_id, headline })
}

// Sends the mail until the server stops. account_mail logs what's wrong with the settings.
pub fn send_queued() {
  (mailer, site_url) = account_mail.read_settings() catch _ { return }
  Notices {}.run_calls(database, :one_peer, job => send(mailer, site_url, job))
}

fn send(mailer: Mailer, site_url: Href, job: jobs.Job<Notice>) {
  member = database.members().get(job.value.member_id) else return
  if member.disabled { return }
  address =
    smtp.Address.parse_international(member.name) else fail jobs.give_up(error.other("bad address"))

  link: Href = "{site_url}/proposals/{job.value.proposal_id}"
  message = smtp.Mail {
    sender: smtp.Mailbox { name: "Share My Horse", address: mailer.sender },
    to: [smtp.Mailbox { name: "", address }],
    subject: job.value.headline,
    text: "{job.value.headline}.\n\n{link}\n",
  }

  jobs.require_sent(mail.try_send_smtp(mailer.relay, job.idempotency_key, message))
}
