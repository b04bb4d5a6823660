// Who may see and do what. Queries and mutations get their rows from these functions, and don't
// test the user themselves.
import calls
import server/backend { User }
import ./state { Horse, State }

// ## Horses

pub fn owns(user: User, saved: Horse) -> Bool { saved.owner_id == user.id }

fn may_see(user: User, saved: Horse) -> Bool { saved.is_listed or owns(user, saved) }

// The horses on the user's board, by id. Their own are there even when they're hidden from others.
pub fn horses(db: State, user: User) -> Map<Text, Horse> {
  var found = db.horses.all().to_map()
  found.retain((_, saved) => saved.is_listed or owns(user, saved))
  found
}

pub fn horse(db: State, user: User, id: Str) -> Horse {
  if db.horses.get(id) is some(saved) and may_see(user, saved) { return saved }
  fail calls.not_found("That horse isn't on the board.")
}

pub fn own_horse(db: State, user: User, id: Str) -> Horse {
  saved = horse(db, user, id)
  if not owns(user, saved) { fail calls.forbidden("Only its owner can change a horse.") }
  saved
}
