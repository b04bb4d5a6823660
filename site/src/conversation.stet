// A proposal's steps and messages, in the order that they happened.
import avatar { Avatar }
import widgets/relative_time { RelativeTime }
import ../../share/dates
import ../../src/history { Entry }
import ../../src/state { Event }

pub view Conversation(proposal_id: Text, entries: [Entry], other: Str) {
  <section>
    <hgroup>
      <h2>"Conversation"</h2>
      <p>"This is just between you and {other}."</p>
    </hgroup>
    <ol class="conversation">
      for entry in entries {
        <li>
          <Avatar name={entry.author}/>
          <div>
            <span class="step"><b>{entry.author}</b>" {describe(entry.event)}"</span>
            <small class="muted"><RelativeTime at={entry.at} is_past={true}/></small>
            if entry.event is :said(message) {
              <p class="message written" class.mine={entry.is_mine}>{message}</p>
            }
          </div>
        </li>
      }
    </ol>
    <form
      on.submit={
        await Server.history.say(proposal_id, form)
        form.reset()
      }
    >
      <div>
        <label>"Message to {other}" <textarea name="message" rows="2" required></textarea></label>
      </div>
      <div><button>"Send"</button></div>
    </form>
  </section>
}

fn describe(event: Event) -> Text {
  match event {
    :proposed(rides) => "proposed {rides.summary()}"
    :revised(rides) => "changed the days to {rides.summary()}"
    :suggested(rides) => "suggested {rides.summary()}"
    :accepted => "accepted"
    :declined => "declined"
    :withdrew => "withdrew the proposal"
    :ended => "ended the arrangement"
    :said(_) => "wrote"
    :called_off(ride) => "called off {ride.summary()}"
    :rested(lost) =>
      "rested the horse, which called off {dates.listed(lost.map(ride => ride.date))}"
    :cut_rest_short(back) =>
      "cut a rest short, which brought back {dates.listed(back.map(ride => ride.date))}"
    :requested(ride) => "asked for an extra ride on {ride.summary()}"
    :accepted_request(ride) => "accepted the extra ride on {ride.summary()}"
    :declined_request(ride) => "declined the extra ride on {ride.summary()}"
    :withdrew_request(ride) => "withdrew the request for {ride.summary()}"
  }
}
