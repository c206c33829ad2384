// The kinds of machine that the shop has, and how much attention each rating on one takes.

pub type Points = Int where 1 <= it <= 99, "Choose from 1 to 99 points."

pub table Kind | label: Str {
  lathe        | "Lathe"
  mill         | "Mill"
}

// These go from least to most skilled. Someone who isn't rated can't reserve at any price.
pub table Level | label: Str  | points: Points? | meaning: Str {
  unrated       | "Not rated" | none            | "Can't reserve this kind of machine"
  beginner      | "Beginner"  | 3               | "Needs someone close by"
  improving     | "Improving" | 2               | "Needs each setup checked"
  practiced     | "Practiced" | 1               | "Works with an occasional glance"
}

// Practiced students take one point, and every promotion frees some.
claim Level.practiced.points == 1

claim every lower: Level {
  every higher: Level {
    if Int(lower) < Int(higher) and lower.points is some(before) {
      higher.points is some(after) and after < before
    }
  }
}

pub fn points_text(points: Int) -> Text { points.with_noun("point", "points") }
