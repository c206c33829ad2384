// With no day in its address, the sheet shows the next one on which the shop is open. That can
// change while someone is using it, so this decides when an open sheet follows.
import time { Date }
import ../../src/timetable { Timetable }

// The server's last choice that the open sheet has followed.
var followed: Timetable? = none

// Has the sheet choose its day as if it had just been opened.
pub fn start_afresh() { @followed = none }

// `offered` is the sheet that someone who opened this address now would get.
pub helper steady_sheet(chosen_day: Date?, offered: Timetable) {
  live held: Timetable? = if chosen_day is none and @followed?.day != offered.day {
    @followed
  } else {
    none
  }

  live refreshed = Server.timetable.of_held_day(@held?.day)

  pub live sheet: Timetable = if @refreshed is some(some(latest)) {
    latest
  } else {
    @held else offered
  }

  task follow {
    restart on chosen_day, offered, @followed?.day

    if @held is some(held) {
      if held.day == offered.now.day and not held.boards.is_empty() { return }  // until midnight
      while not Window.find("dialog[open]", "open").is_empty() {
        await Window.wait_for_match("dialog[open]")
      }
    }

    @followed = if chosen_day is none { offered } else { none }
  }

  task forget_on_leaving {
    on_exit(() => start_afresh())
    await until false
  }
}
