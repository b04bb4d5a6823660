// One horse, with its week.
import ../../src/horses { Horse }
import ./layout { Shell }
import ./portrait { Portrait }
import ./words { dollars }

view HorseScreen(id: Text) at "/horses/{id}" in Shell {
  live horse = await Server.horses.one(id)

  <title>{@horse.profile.name}</title>
  <Introduction horse={@horse}/>
}

view Introduction(horse: Horse) {
  <div class="introduction">
    <div class="picture"><Portrait coat={horse.profile.coat} marking={horse.profile.marking}/></div>
    <div class="stack">
      <hgroup>
        <h1>{horse.profile.name}</h1>
        <p>"{horse.profile.description()} · Owned by {horse.owner}"</p>
      </hgroup>
      if not horse.profile.about.is_blank() { <p class="written">{horse.profile.about}</p> }
      <p class="price"><b>{dollars(horse.price)}</b>" a riding day"</p>
    </div>
  </div>
}
