// Members know each other by name, so nobody may take one that's in use.
import error
import unicode
import ./state { State, UserName }

// Two names are the same if they have the same key.
pub fn key(name: Str) -> Text { unicode.name_key(unicode.words(name).join("")) }

// The screens use these words in place of a name, and the settings name each admin that they add.
pub fn is_reserved(name: Str) -> Bool { key(name) is "you" | "owner" | "sharer" | "admin" }

// Names someone who is joining or being invited. If they're invited again they may keep their name,
// even one that was saved before names had to be unique.
pub fn give(edit db: State, member_id: Str, name: UserName) {
  claim succeeds
    == (is_named(old db, member_id, name)
      or (not is_reserved(name) and not any id: Text { is_named(old db, id, name) }))
  claim if succeeds { db.names.row(member_id) == name }

  is_their_own = db.names.get(member_id) is some(earlier) and key(earlier) == key(name)
  is_taken = is_reserved(name) or db.names.count_by(it => it.key, key(name)) > 0
  if is_taken and not is_their_own {
    fail error.with_field(
      error.bad_request("That name is taken. Add a surname or an initial."),
      "name",
    )
  }

  db.names.put(member_id, name)
}

pub spec fn is_named(db: State, member_id: Str, name: Str) -> Bool {
  db.names.row(member_id) is some(saved) and key(saved) == key(name)
}

test "names are the same if they match once capitals and all white space are ignored" {
  for name in ["ZOË K", " z o ë\tk\n", "Zoë\u{a0}K", "Zoë\u{3000}K", "Zoe\u{308}k"] {
    expect key(name) == key("Zoë K")
  }

  for name in ["Zoë", "Zoe K", "Zoë K."] { expect key(name) != key("Zoë K") }
  expect key("Strauß") == key("STRAUSS") and key("Νίκος Κ") == key("ΝΊΚΟΣΚ")
}
