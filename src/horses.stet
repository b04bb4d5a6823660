// The board of horses.
import server/backend { Tx, User }
import ../share/money { Price }
import ../share/profile { Profile }
import ./access
import ./account
import ./state { State }

// A horse, as one member may see it.
pub data Horse { key id: Text, profile: Profile, owner: Text, price: Price }

export query board(user: User, db: State) -> List<Horse> {
  access.horses(db, user).map((id, saved) => Horse {
    id,
    profile: saved.profile,
    owner: account.name_of(db, saved.owner_id),
    price: saved.price,
  })
}

export mutation add(user: User, edit db: State, edit tx: Tx, profile: Profile, price: Price) {
  db.horses.insert(tx.new_id(), state.Horse { owner_id: user.id, profile, price })
}
