// A student's training card, which has every rating that they've been given.
import time { Date }
import server/private_rows { Private }
import ../share/skills { Kind, Level }

pub type Note = Text where it.char_count() <= 300, "Keep the note to 300 characters."

pub data SignOff { kind: Kind, level: Level, supervisor_id: Text, day: Date, note: Note }

pub data Card { sign_offs: List<SignOff> = [] }  // newest first

pub fn Card.level(self, kind: Kind) -> Level {
  @sign_offs.first_where(sign_off => sign_off.kind == kind)?.level else :unrated
}

pub fn Card.signed(self, sign_off: SignOff) -> Card {
  claim result.level(sign_off.kind) == sign_off.level
  claim every kind: Kind { kind == sign_off.kind or result.level(kind) == @level(kind) }

  var sign_offs = copy @sign_offs
  sign_offs.insert(0, sign_off)
  Card { sign_offs }
}

// A student's rating, for claims to name. `stored` is the row that's saved under their id.
pub spec fn rating_on(stored: Private<Card>?, student_id: Str, kind: Kind) -> Level {
  opaque

  row = stored else return :unrated
  row.read(private_rows.read_as(student_id))?.level(kind) else :unrated
}
