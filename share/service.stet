// Whether a machine can be used.
import time { Date }
import ./shop_time { day_text }

// A machine that's down comes back by itself on `back_on`, if that's known.
pub type Status = in_service | down(back_on: Date?) | retired

pub fn Status.works_on(self, day: Date) -> Bool {
  claim result == (self is :in_service or (self is :down(some(back_on)) and back_on <= day))

  match self {
    :in_service => true
    :down(some(back_on)) => day >= back_on
    :down(none) | :retired => false
  }
}

pub fn Status.text(self) -> Text {
  match self {
    :in_service => "In service"
    :down(some(back_on)) => "Out of service, back {day_text(back_on)}"
    :down(none) => "Out of service"
    :retired => "Retired"
  }
}
