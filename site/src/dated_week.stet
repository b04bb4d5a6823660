// Seven real dates, from Monday to Sunday.
import ../../share/dates
import ../../share/dates { Date }
import ../../share/rides { Effort }

// `summary` goes beside the heading, and `contents` in each date's box.
pub view DatedWeek(monday: Date, today: Date, summary: Str, contents: view(Date)) {
  <div class="dated-week">
    <header>
      <h3>
        match (monday - dates.monday_of(today)) / 7 {
          0 => "This week"
          1 => "Next week"
          else => "Week of {dates.day_and_month(monday)}"
        }
      </h3>
      <span class="summary">{summary}</span>
    </header>
    <ol>
      for date in monday..monday + 7 {
        <li
          data-date="{dates.on_calendar(date)}"
          class.past={date < today}
          aria-current={if date == today { "date" }}
        >
          <b class="date">{dates.short(date)}</b>
          <div class="contents">contents(date)</div>
        </li>
      }
    </ol>
  </div>
}

pub view DatedTile(name: Str, effort: Effort, is_extra: Bool) {
  <div class="dated-ride effort-{effort.name}">
    <b>{name}</b>
    " "
    <span>
      {effort.label}
      if is_extra { ", extra" }
    </span>
  </div>
}

pub view NoRide(words: Str, is_resting: Bool = false) {
  <span class="no-ride" class.resting={is_resting}>{words}</span>
}
