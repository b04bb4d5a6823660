// The first screen, which has every horse that's on offer.
import icons { Icon }
import text_search
import ../../share/rides { Day, Effort, Rides }
import ../../src/horses { Horse }
import ./layout { Shell }
import ./portrait { Portrait }
import ./week_charts { EffortMeter, WeekBars }
import ./words { dollars, points }

view BoardScreen(edit search: Text = "", edit free: Day? = none) at "/" in Shell {
  live board = await Server.horses.board()
  live found = @board.filter(horse => matches(horse, @search) and is_free(horse, @free))

  <title>"The board"</title>
  <header>
    <hgroup>
      <h1>"The board"</h1>
      <p>"Find a horse with room in its week, and propose your regular days."</p>
    </hgroup>
    <a class="button primary" href="/list-a-horse"><Icon name={icons.plus}/>"List a horse"</a>
  </header>
  if @board.is_empty() {
    <p class="empty">"No horses are on the board yet. Yours could be the first."</p>
    return
  }
  <div class="row filters">
    <input
      type="search"
      aria-label="Search"
      placeholder="Name, breed or owner"
      value={edit @search}
    />
    <span class="muted">"Free on"</span>
    <div class="segmented" role="group" aria-label="Free on">
      for day in Day.all {
        <button
          aria-label="Free on {day.label}"
          aria-pressed={@free == day}
          on.click={@free = if @free == day { none } else { day }}
        >
          {day.short}
        </button>
      }
    </div>
  </div>
  if @found.is_empty() {
    <p class="empty">"No horse matches. Try another day or name."</p>
  }
  <ul class="horses">
    for horse in @found { <HorseCard horse={horse}/> }
  </ul>
  <p class="row legend">
    for effort in Effort.all {
      <span class="effort-{effort.name}">"{effort.label}: {points(effort.points)}"</span>
    }
  </p>
}

fn matches(horse: Horse, search: Str) -> Bool {
  text_search.contains("{horse.profile.name} {horse.profile.breed} {horse.owner}", search.trim())
}

// A day with no ride is only free if the horse has a point left for it.
fn is_free(horse: Horse, chosen: Day?) -> Bool {
  day = chosen else return true
  horse.is_listed and horse.load.fits(Rides.of([(day, :light)]))
}

view HorseCard(horse: Horse) {
  <li class="horse-card">
    <div class="picture">
      <Portrait coat={horse.profile.coat} marking={horse.profile.marking}/>
      if not horse.is_listed {
        <span class="ribbon">"Off the board"</span>
      } else if horse.is_mine {
        <span class="ribbon">"Your horse"</span>
      }
    </div>
    <div class="details">
      <div>
        <div class="heading">
          <h2><a href="/horses/{horse.id}">{horse.profile.name}</a></h2>
          <p class="price"><b>{dollars(horse.price)}</b>" a day"</p>
        </div>
        <p class="muted">{horse.profile.description()}</p>
        <p class="muted">"Owned by {horse.owner}"</p>
      </div>
      <WeekBars rides={horse.load.rides}/>
      <EffortMeter load={horse.load}/>
    </div>
  </li>
}
