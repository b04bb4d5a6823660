// Who may see and do what. Queries and mutations get their rows from these functions, and don't
// test the user themselves.
import server/backend { User }
import ./state { Horse, State }

// The horses that the user may see, by id.
pub fn horses(db: State, _user: User) -> Map<Text, Horse> { db.horses.all().to_map() }
