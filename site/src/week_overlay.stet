// A horse's week, with more rides laid over it, and whatever is wrong with the result.
import icons { Icon }
import ../../share/clashes { Clash }
import ../../share/rides { Day, Effort, Rides }
import ../../share/workload { Problem, Workload }
import ./week_charts { EffortMeter }
import ./words { points }

// `riders` says who has each of the horse's days now, and `rider` is who wants more. Each day ends
// with `controls`. `clashes` are those with the diary, or none until the server has said.
pub view WeekOverlay(
  load: Workload,
  riders: [Text],
  wanted: Rides = Rides {},
  rider: Str = "",
  clashes: List<Clash>? = none,
  controls: view(Day) = view(_day) {},
) {
  live problems = load.problems(wanted)

  <div class="week-overlay stack">
    <ol class="days aligned">
      for day in Day.all {
        flag = @problems.filter_map(problem => flag_on(day, problem)).first()
        <li id={day.name} class.flagged={flag is not none}>
          <b class="day-name">{day.short}</b>
          <div class="rides">
            if load.rides.on(day) is some(effort) {
              <RideTile effort={effort} name={riders[Int(day)]}/>
            }
            if wanted.on(day) is some(effort) {
              <RideTile effort={effort} name={rider} is_proposed={true}/>
            } else if not load.rides.has(day) {
              <span class="free">"Free"</span>
            }
            if flag is some(words) { <span class="flag">{words}</span> }
          </div>
          controls(day)
        </li>
      }
    </ol>
    <EffortMeter load={load} added={wanted.points()}/>
    <ul class="verdict" aria-live="polite">
      for i, problem in @problems key i {
        <li class="problem"><Icon name={icons.triangle_alert}/>{problem.sentence()}</li>
      }
      for i, clash in clashes else [] key i {
        <li class="problem"><Icon name={icons.triangle_alert}/>{clash.sentence()}</li>
      }
      if @problems.is_empty() and clashes?.is_empty() == true and not wanted.is_empty() {
        <li class="success"><Icon name={icons.circle_check}/>"These rides fit the week."</li>
      }
    </ul>
  </div>
}

fn flag_on(day: Day, problem: Problem) -> Text? {
  match problem {
    :day_taken(taken) if taken == day => "Already taken"
    :hard_days(first) if first == day or first.next() == day => "Hard in a row"
    else => none
  }
}

view RideTile(effort: Effort, name: Str, is_proposed: Bool = false) {
  <div class="ride effort-{effort.name}" class.proposed={is_proposed}>
    <b>{name}</b>
    " "
    <span>{effort.label}</span>
  </div>
}

// The same week, with buttons for choosing the rides. Pressing a chosen one takes that ride away.
pub view WeekPicker(
  load: Workload,
  riders: [Text],
  wanted: Rides,
  clashes: List<Clash>?,
  rider: Str = "You",
  on.change: Rides,
) {
  fn toggle(day: Day, effort: Effort) {
    on.change(wanted.changed(day, if wanted.on(day) == effort { none } else { effort }))
  }

  <ul class="efforts">
    for effort in Effort.all {
      <li class="effort-{effort.name}">
        <b>"{effort.label}, {points(effort.points)}:"</b>" {effort.example}"
      </li>
    }
  </ul>
  <WeekOverlay load={load} riders={riders} wanted={wanted} rider={rider} clashes={clashes}>
    view controls(day) {
      <div class="choices" class.taken={load.rides.has(day)}>
        for effort in Effort.all {
          <button
            type="button"
            class="small effort-{effort.name}"
            aria-label="{day.label} {effort.name}"
            aria-pressed={wanted.on(day) == effort}
            on.click={toggle(day, effort)}
          >
            {effort.label}
          </button>
        }
      </div>
    }
  </WeekOverlay>
}

// One member's regular week, which may have several rides on a day, each with its own name.
pub view RegularWeek(rides: [(Text, Rides)]) {
  <div class="week-overlay">
    <ol class="days">
      for day in Day.all {
        <li class={day.name}>
          <b class="day-name">{day.short}</b>
          <div class="rides">
            for i, (name, regular) in rides key i {
              if regular.on(day) is some(effort) { <RideTile effort={effort} name={name}/> }
            }
          </div>
        </li>
      }
    </ol>
  </div>
}
