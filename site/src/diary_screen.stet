// A horse's rides on real dates.
import calls { Seen }
import ../../share/dates
import ../../share/dates { Date }
import ../../src/calendar
import ../../src/days_off { Reopening }
import ../../src/diaries
import ../../src/horses
import ../../src/proposals
import ./dated_week { DatedTile, DatedWeek, NoRide }
import ./days_off as days_off_views { CutShortQuestion, RestForm, call_off }
import ./extra_rides { ExtraRides, OwnExtraForm }
import ./layout { Shell }
import ./words { points }

view DiaryScreen(id: Text) at "/horses/{id}/diary" in Shell {
  live horse = await Server.horses.one(id)
  live weeks = await Server.diaries.weeks(id)
  live today = await Server.calendar.today()
  live mine = await Server.proposals.mine()
  live arrangements = @mine.filter(it => it.horse.id == id and it.terms.status is :accepted)
  var reopening: Reopening? = none  // while the owner is being asked about it

  // A second quote mustn't replace the one that she's reading.
  action ask_to_cut_short(first: Date) {
    skip if running

    @reopening = await Server.days_off.quote_cut_short(id, first)
  }

  fn answer(quoted: Reopening, is_sure: Bool) {
    @reopening = none

    // allow(unchecked-edit): the question quotes this very value.
    if is_sure { await Server.days_off.cut_short(id, Seen.of(quoted)) }
  }

  <title>"{@horse.profile.name}'s diary"</title>
  <hgroup>
    <h1><a href="/horses/{id}">{@horse.profile.name}</a>"'s diary"</h1>
    <p>"This week and the next twelve."</p>
  </hgroup>
  for arrangement in @arrangements key arrangement.terms.id {
    <ExtraRides arrangement={arrangement} today={@today}/>
  }
  if @horse.is_mine {
    <OwnExtraForm horse={@horse} today={@today}/>
    <RestForm horse={@horse} today={@today}/>
  }
  for week in @weeks {
    <DatedWeek monday={week.monday} today={@today} summary="{week.points} of {points(week.limit)}">
      view contents(date) {
        day = week.days[date - week.monday]
        if day.ride is some(ride) {
          <DatedTile name={ride.rider} effort={ride.effort} is_extra={ride.is_extra}/>
          if day.may_call_off {
            <button
              class="small ghost"
              aria-label="Call off {dates.long(date)}"
              on.click={await call_off(id, ride)}
            >
              "Call off"
            </button>
          }
        } else {
          <NoRide
            words={if day.is_resting { "Resting" } else { "Free" }}
            is_resting={day.is_resting}
          />
          if day.may_cut_short {
            <button
              class="small ghost"
              aria-label="Cut short, back on {dates.long(date)}"
              on.click={ask_to_cut_short(date)}
            >
              "Cut short"
            </button>
          }
        }
      }
    </DatedWeek>
  }
  if @reopening is some(quoted) {
    <CutShortQuestion horse={@horse} quoted={quoted} on.answer={await answer(quoted, value)}/>
  }
}
