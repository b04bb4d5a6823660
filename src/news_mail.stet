// Mail about a proposal, so that nobody comes to the stable for a ride that has been called off.
import error
import smtp
import server/backend { Tx }
import server/jobs
import server/mail
import ../share/dates
import ../share/dates { Date }
import ./account
import ./account_mail
import ./mail_settings { Mailer }
import ./notice { Notice, Says }
import ./state { Proposal, State, Status, database }

data Notices {}

Notices is jobs.Queue {
  name = "notices"
  Value = Notice
}

// The mail is only sent if the change is saved.
pub fn queue(edit db: State, edit tx: Tx, notice: Notice) {
  Notices {}.add(edit tx, notice.member_id, notice)

  // `send` drops a mail to someone who is disabled.
  if not db.absent.has(notice.member_id) {
    db.mailed.put((notice.member_id, notice.proposal_id), tx.now)
  }
}

// A time that's still to come was saved by a wrong clock, and doesn't count.
pub fn was_sent_lately(db: State, member_id: Str, proposal_id: Str, now: Moment) -> Bool {
  db.mailed.get((member_id, proposal_id)) is some(last) and last <= now < last + 24h
}

// Sends the mail until the server stops. account_mail logs what's wrong with the settings.
pub fn send_queued() {
  (mailer, site_url) = account_mail.read_settings() catch _ { return }

  // One at a time for each member, so that a mail that's on its way isn't overtaken by later news.
  options = jobs.Options { max_concurrent_per_owner: 1 }
  Notices {}.run_calls(database, :one_peer, job => send(mailer, site_url, job), options: options)
}

fn send(mailer: Mailer, site_url: Href, job: jobs.Job<Notice>) {
  member = database.members().get(job.value.member_id) else return
  if member.disabled { return }
  address =
    smtp.Address.parse_international(member.name) else fail jobs.give_up(error.other("bad address"))

  headline = headline_now(database.state(), job.value)
  detail: Text = if job.value.detail.is_empty() { "" } else { " {job.value.detail}" }
  link: Href = "{site_url}/proposals/{job.value.proposal_id}"
  message = smtp.Mail {
    sender: smtp.Mailbox { name: "Share My Horse", address: mailer.sender },
    to: [smtp.Mailbox { name: "", address }],
    subject: headline,
    text: "{headline}.{detail}\n\n{link}\n",
  }

  jobs.require_sent(mail.try_send_smtp(mailer.relay, job.idempotency_key, message))
}

// Mails that fail are tried again in any order, so one may arrive after the proposal has closed,
// its rides have been called off or brought back, or its other side has left or come back.
fn headline_now(db: State, notice: Notice) -> Text {
  proposal = db.proposals.get(notice.proposal_id) else panic("a proposal is never removed")
  var headline = copy notice.headline
  other_id = db.other_side(proposal, notice.member_id)
  if notice.status?.is_open() == true and db.absent.has(other_id) != notice.other_has_left {
    change = if notice.other_has_left { "come back" } else { "left" }
    headline.add(" ({account.name_of(db, other_id)} has since {change})")
  }

  // A mail that says that its arrangement has since ended needn't list the rides that went with it.
  has_closed = proposal.status != notice.status
  outdated = notice.mentions.filter(it => {
    (it.says is :stands or not has_closed)
      and is_riding(db, proposal.horse_id, notice, it.date) == (it.says is :is_off)
  })

  whose = whose_ride(db, proposal, notice.member_id, "your")
  for says in Says.all {
    changed = outdated.filter(it => it.says == says).map(it => it.date)
    if not changed.is_empty() { headline.add(" ({correction(says, whose, changed)})") }
  }

  if has_closed { headline.add(postscript(proposal.status)) }
  headline
}

// As in "Bo's", unless it's for the rider himself to read.
pub fn whose_ride(db: State, proposal: Proposal, reader_id: Str, own: Str) -> Text {
  if reader_id == proposal.rider_id { own } else { "{account.name_of(db, proposal.rider_id)}'s" }
}

fn is_riding(db: State, horse_id: Str, notice: Notice, date: Date) -> Bool {
  db.read_diary(horse_id, diary => diary.on(date)?.holder.proposal_id()) == notice.proposal_id
}

fn correction(says: Says, whose: Str, changed: [Date]) -> Text {
  match says {
    :is_off => "{whose} riding on {dates.listed(changed)} has since come back"
    :is_on | :stands => "{whose} riding on {dates.listed(changed)} has since been called off"
    :is_agreed => "it has since been called off"
  }
}

table postscript(status: Status) -> Str {
  :waiting or :accepted => ""
  :declined             => " (the proposal has since been declined)"
  :withdrawn            => " (the proposal has since been withdrawn)"
  :ended                => " (the arrangement has since ended)"
}
