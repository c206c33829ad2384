// Times as the clock on the shop's wall shows them. A day is cut into half hours, called slots.
import json { Json }
import time { Date }
import zone

pub const slots_a_day = 48

// A number of half hours after midnight. It names both that time and the slot that begins at it.
pub type Slot = Int where 0 <= it <= slots_a_day

// This leaves out the slot `to`, so a period may begin just as another ends.
pub data Period { from: Slot, to: Slot } where from < to, "It has to end after it starts."

pub fn Period.has(self, slot: Int) -> Bool { @from <= slot < @to }

pub fn Period.overlaps(self, other: Period) -> Bool {
  claim result == any slot in @from..@to { other.from <= slot < other.to }

  @from < other.to and other.from < @to
}

pub fn Period.covers(self, other: Period) -> Bool {
  claim result == every slot in other.from..other.to { @from <= slot < @to }

  @from <= other.from and other.to <= @to
}

pub fn Period.size(self) -> Int { @to - @from }

pub fn Period.slots(self) -> List<Int> { List.filled_by(@size(), index => @from + index) }

// The half hour that's under way.
pub data ShopTime { day: Date, slot: Slot } where slot < slots_a_day

pub ShopTime is Ordered, Json

// How many of a day's slots are over. The next one is the first that can still be reserved.
pub fn ShopTime.slots_over(self, day: Date) -> Slot {
  claim every slot in 0..slots_a_day { (slot < result) == (ShopTime { day, slot } < self) }

  if day < @day { slots_a_day } else if day == @day { @slot } else { 0 }
}

pub fn ShopTime.is_after(self, day: Date, period: Period) -> Bool {
  claim result == (ShopTime { day, slot: period.to - 1 } < self)

  period.to <= @slots_over(day)
}

// Whether the period is in the future, and so hasn't begun.
pub fn ShopTime.is_before(self, day: Date, period: Period) -> Bool {
  claim result == (self < ShopTime { day, slot: period.from })

  @day < day or (@day == day and @slot < period.from)
}

// ## Wording

pub fn Period.text(self) -> Text {
  start = if half_of_day(@from) == half_of_day(@to) and @size() < 24 {
    dial(@from)
  } else {
    time_text(@from)
  }

  "{start}–{time_text(@to)}"
}

pub fn time_text(slot: Int) -> Text { "{dial(slot)} {half_of_day(slot)}" }

fn dial(slot: Int) -> Text { "{(slot / 2 + 11) % 12 + 1}:{(slot % 2 * 30).zero_pad(2)}" }

fn half_of_day(slot: Int) -> Str {
  if 24 <= slot < slots_a_day { "pm" } else { "am" }
}

pub fn length_text(slots: Int) -> Text {
  match (slots / 2, slots % 2) {
    (0, 1) => "30 min"
    (hours, 0) => "{hours} h"
    (hours, _) => "{hours} h 30 min"
  }
}

pub fn day_text(day: Date) -> Text { zone.format("%a, %b %-d", day.start_of_day()) }

// How a booking, a request or a notice is named, on the page and in mail.
pub fn place_text(machine: Str, day: Date, period: Period) -> Text {
  "{machine} on {day_text(day)}, {period.text()}"
}

expect [0, 1, 19, 24, 27, 48].map(time_text)
  == ["12:00 am", "12:30 am", "9:30 am", "12:00 pm", "1:30 pm", "12:00 am"]

expect Period { from: 18, to: 21 }.text() == "9:00–10:30 am"
expect Period { from: 23, to: 26 }.text() == "11:30 am–1:00 pm"
expect Period { from: 16, to: 48 }.text() == "8:00 am–12:00 am"
expect [0, 1, 2, 5].map(length_text) == ["0 h", "30 min", "1 h", "2 h 30 min"]
expect day_text(Date { year: 2027, month: 3, day: 1 }) == "Mon, Mar 1"

expect place_text("Lathe 1", Date { year: 2027, month: 3, day: 2 }, Period { from: 18, to: 22 })
  == "Lathe 1 on Tue, Mar 2, 9:00–11:00 am"
