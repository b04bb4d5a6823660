// What members are mailed.
import server/scenarios { Checkpoint, checkpoint, wait }

// Lets the mail so far go, so that it isn't counted.
pub fn quiet_checkpoint() -> Checkpoint {
  wait(1m)
  checkpoint()
}

// Each mail's first line.
pub fn mailed(since: Checkpoint, name: Str) -> List<Text> {
  wait(1m)
  since.outgoing_calls("MAIL {name}@example.com").map(mail => Text(mail.body.lines()[0]))
}
