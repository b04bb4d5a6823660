// Mail about a proposal, so that nobody comes to the stable for a ride that has been called off.
import error
import json { Json }
import smtp
import server/backend { Tx }
import server/jobs
import server/mail
import ./account_mail
import ./mail_settings { Mailer }
import ./state { Status, database }

// `status` is the proposal's, when this was queued.
data Notice { member_id: Text, proposal_id: Text, headline: Text, status: Status? = none }

Notice is Json { is_saved = true }

data Notices {}

Notices is jobs.Queue {
  name = "notices"
  Value = Notice
}

// The mail is only sent if the change is saved.
pub fn queue(edit tx: Tx, member_id: Str, proposal_id: Str, headline: Str, status: Status) {
  Notices {}.add(edit tx, member_id, Notice { member_id, proposal_id, headline, status })
}

// Sends the mail until the server stops. account_mail logs what's wrong with the settings.
pub fn send_queued() {
  (mailer, site_url) = account_mail.read_settings() catch _ { return }

  // One at a time for each member, so that a mail that's on its way isn't overtaken by later news.
  options = jobs.Options { max_concurrent_per_owner: 1 }
  Notices {}.run_calls(database, :one_peer, job => send(mailer, site_url, job), options: options)
}

fn send(mailer: Mailer, site_url: Href, job: jobs.Job<Notice>) {
  member = database.members().get(job.value.member_id) else return
  if member.disabled { return }
  address =
    smtp.Address.parse_international(member.name) else fail jobs.give_up(error.other("bad address"))

  headline = headline_now(job.value)
  link: Href = "{site_url}/proposals/{job.value.proposal_id}"
  message = smtp.Mail {
    sender: smtp.Mailbox { name: "Share My Horse", address: mailer.sender },
    to: [smtp.Mailbox { name: "", address }],
    subject: headline,
    text: "{headline}.\n\n{link}\n",
  }

  jobs.require_sent(mail.try_send_smtp(mailer.relay, job.idempotency_key, message))
}

// Mails that fail are tried again in any order, so one may arrive after the proposal has closed.
fn headline_now(notice: Notice) -> Text {
  proposal =
    database.state().proposals.get(notice.proposal_id) else panic("a proposal is never removed")
  if proposal.status == notice.status { return notice.headline }
  "{notice.headline}{postscript(proposal.status)}"
}

table postscript(status: Status) -> Str {
  :waiting or :accepted => ""
  :declined             => " (the proposal has since been declined)"
  :withdrawn            => " (the proposal has since been withdrawn)"
  :ended                => " (the arrangement has since ended)"
}
