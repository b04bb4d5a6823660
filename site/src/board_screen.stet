// The first screen, which has every horse that's on offer.
import ./layout { Shell }
import ../../src/horses

view BoardScreen() at "/" in Shell {
  live board = await Server.horses.board()

  <h1>"The board"</h1>
  <ul class="list">
    for horse in @board { <li>"{horse.profile.name}, owned by {horse.owner}"</li> }
  </ul>
}
