// What members are mailed.
import server/scenarios { Checkpoint, checkpoint, set_peer, wait }

// Lets the mail so far go, so that it isn't counted.
pub fn quiet_checkpoint() -> Checkpoint {
  wait(1m)
  checkpoint()
}

// Waits for mail to arrive, and returns the first line of each that this member has had.
pub fn mailed(since: Checkpoint, name: Str, within: Duration = 1m) -> List<Text> {
  wait(within)
  since.outgoing_calls("MAIL {name}@example.com").map(mail => Text(mail.body.lines()[0]))
}

// Ends an outage of the relay, and waits until all that failed has been tried again. Returns the
// point at which it ended.
pub fn restore_mail() -> Checkpoint {
  since = checkpoint()
  set_peer("smtp", :ok)
  wait(1h)
  since
}
