// Two small drawings of a horse's work.
import ../../share/rides { Day, Rides }
import ../../share/workload { Workload }
import ./words { points }

// A bar for each day, which is taller for a harder ride.
pub view WeekBars(rides: Rides) {
  <div
    class="week-bars"
    role="img"
    aria-label={if rides.is_empty() { "No rides" } else { rides.summary() }}
  >
    for day in Day.all {
      <div>
        <span class="track">
          if rides.on(day) is some(effort) { <span class="bar effort-{effort.name}"></span> }
        </span>
        {day.short.first_bytes(2)}
      </div>
    }
  </div>
}

// A cell for each effort point. `added` is the points that are being proposed.
pub view EffortMeter(load: Workload, added: Int = 0) {
  live total = load.rides.points() + added
  live left = load.limit - @total

  <div class="effort-meter">
    <p>
      <span><b>"{@total} of {points(load.limit)}"</b>" a week"</span>
      if @left < 0 {
        <b class="over-limit">"{-@left} over"</b>
      } else {
        <span class="muted">"{@left} to spare"</span>
      }
    </p>
    <div class="cells" aria-hidden="true">
      for point in 1..=max(@total, load.limit) {
        <span
          class.used={point <= load.rides.points()}
          class.added={load.rides.points() < point <= @total}
          class.over={point > load.limit}
        ></span>
      }
    </div>
  </div>
}
