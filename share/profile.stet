// What an owner says about a horse. A form shows the message that follows each `where`.

pub type HorseName = Text
  where not it.is_blank() and it.char_count() <= 40, "Enter a name of up to 40 characters."

pub type Breed = Text where it.char_count() <= 60, "Keep this to 60 characters."
pub type About = Text where it.char_count() <= 1_000, "Keep this to 1,000 characters."

pub table Coat | label: Str {
  bay          | "Bay"
  chestnut     | "Chestnut"
  black        | "Black"
  gray         | "Gray"
  palomino     | "Palomino"
  dun          | "Dun"
}

pub table Marking | label: Str {
  plain           | "None"
  star            | "Star"
  blaze           | "Blaze"
}

// The riders whom a horse suits.
pub table Level | label: Str {
  beginner      | "Beginners welcome"
  confident     | "Confident riders"
  experienced   | "Experienced riders"
}

pub data Profile {
  name: HorseName,
  breed: Breed = "",
  coat: Coat = :bay,
  marking: Marking = :plain,
  level: Level = :confident,
  about: About = "",
}

// As in "Gray Connemara · Beginners welcome".
pub fn Profile.description(self) -> Text {
  looks: Text = "{@coat.label} {@breed}"
  "{looks.trim()} · {@level.label}"
}
