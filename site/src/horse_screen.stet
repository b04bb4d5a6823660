// One horse, with its week.
import ../../src/horses { Horse }
import ./layout { Shell }
import ./portrait { BesidePortrait }
import ./week_overlay { WeekOverlay }
import ./words { dollars }

view HorseScreen(id: Text) at "/horses/{id}" in Shell {
  live horse = await Server.horses.one(id)

  <title>{@horse.profile.name}</title>
  <Introduction horse={@horse}/>
  if not @horse.is_listed {
    <p class="alert">"{@horse.profile.name} is off the board, and isn't taking new proposals."</p>
  }
  <section>
    <h2>"{@horse.profile.name}'s week"</h2>
    <WeekOverlay load={@horse.load} riders={@horse.riders}/>
  </section>
}

view Introduction(horse: Horse) {
  <BesidePortrait coat={horse.profile.coat} marking={horse.profile.marking}>
    <hgroup>
      <h1>{horse.profile.name}</h1>
      <p>"{horse.profile.description()} · Owned by {horse.owner}"</p>
    </hgroup>
    if not horse.profile.about.is_blank() { <p class="written">{horse.profile.about}</p> }
    <div class="row">
      <p class="price"><b>{dollars(horse.price)}</b>" a riding day"</p>
      if horse.is_mine {
        <a class="button end" href="/horses/{horse.id}/edit">"Edit"</a>
        <button on.click={await Server.horses.set_listed(horse.id, not horse.is_listed)}>
          if horse.is_listed { "Take off the board" } else { "Put back on the board" }
        </button>
      }
    </div>
  </BesidePortrait>
}
