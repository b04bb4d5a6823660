// Choosing rides to propose, with help when they don't fit.
import ../../share/alternatives
import ../../share/clashes
import ../../share/money { Price, weekly_cost }
import ../../share/rides { Rides }
import ../../src/diaries
import ../../src/horses { Horse }
import ./week_charts { WeekBars }
import ./week_overlay { WeekPicker }
import ./words { cost_sum, dollars, points }

pub view Planner(horse: Horse, price: Price, edit wanted: Rides, rider: Str = "You") {
  live found = Server.diaries.check_proposal(horse.id, @wanted)

  <WeekPicker
    load={horse.load}
    riders={horse.riders}
    wanted={@wanted}
    clashes={@found}
    rider={rider}
    on.change={@wanted = value}
  />
  <Alternatives horse={horse} wanted={@wanted} price={price}>
    view choice(plan) {
      <button type="button" aria-label="Use {plan.summary()}" on.click={@wanted = plan}>
        "Use these days"
      </button>
    }
  </Alternatives>
  if not @wanted.is_empty() { <p class="cost">{cost_sum(price, @wanted)}</p> }
}

// This draws nothing if the wanted rides fit. Each alternative ends with `choice`.
pub view Alternatives(horse: Horse, wanted: Rides, price: Price, choice: view(Rides)) {
  live found = alternatives.find(horse.load, wanted)
  live plans = @found.other_days + @found.less_work

  if horse.load.fits(wanted) { return }
  if @plans.is_empty() {
    <p class="alert">"No other days would fit either, since this week is full."</p>
    return
  }
  <h3>"What would fit instead"</h3>
  if @found.other_days.is_empty() {
    <p class="muted">"These rides wouldn't fit on any other days either, but less work would."</p>
  }
  <ul class="alternatives">
    for plan in @plans key plan.summary() {
      <li class="card">
        <small class="kind">
          if plan.points() == wanted.points() { "Other days" } else { "Less work" }
        </small>
        <WeekBars rides={plan}/>
        <div>
          <b>{plan.summary()}</b>
          <small class="muted">
            "{points(plan.points())} · {dollars(weekly_cost(price, plan))} a week"
          </small>
          <DiaryFlag horse_id={horse.id} plan={plan}/>
        </div>
        choice(plan)
      </li>
    }
  </ul>
}

// Rides that fit the regular week may still have no room in the diary.
pub view DiaryFlag(horse_id: Text, plan: Rides) {
  live found = Server.diaries.check_proposal(horse_id, plan)

  if @found is some(found) and not found.is_empty() {
    <small class="diary-flag">{clashes.reasons(found)}</small>
  }
}
