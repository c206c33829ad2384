// Whether a period on one machine would work, as the sheet on the screen has it. The server decides
// again when the student reserves.
import ../../share/refusals
import ../../share/shop_time { Period, ShopTime, time_text }
import ../../share/skills { points_text }
import ../../src/shifts { ListedShift }
import ../../src/timetable { Board, Row, Use }

pub data Verdict { is_fine: Bool, text: Text }

pub fn on_machine(row: Row, period: Period) -> Verdict {
  for cell in row.cells {
    if not cell.period.overlaps(period) { continue }
    problem: Text = match cell.use {
      :open | :short_of_attention | :not_rated => continue
      :over => refusals.time_has_passed
      :busy_elsewhere => "You have another machine at {time_text(cell.period.from)}."
      :down(_) => refusals.out_of_service(row.name)
      :taken => refusals.taken(row.name, cell.period)
      :booked(_) => "You already have {row.name} for {cell.period.text()}."
    }

    return Verdict { is_fine: false, text: problem }
  }

  Verdict { is_fine: true, text: "{row.name} is free." }
}

pub fn on_supervision(listed: ListedShift, row: Row, period: Period) -> Verdict {
  needed = row.points else return Verdict {
    is_fine: false,
    text: "A supervisor has to rate you on the {row.kind.name} first.",
  }

  tightest = period.slots().min_by(slot => points_left(listed, slot)) else period.from
  left = points_left(listed, tightest)
  finding: Text = if left >= needed {
    "There's enough supervision."
  } else {
    "There isn't enough supervision at {time_text(tightest)}."
  }

  text = "{finding} You need {points_text(needed)}, and the supervisor has {left} to spare."
  Verdict { is_fine: left >= needed, text }
}

// Returns none unless a taken machine or a lack of attention is in the way, which waiting may cure.
pub fn on_waiting(board: Board, now: ShopTime, row: Row, period: Period) -> Verdict? {
  if row.points is none or not meets(row, period, use => use is :taken | :short_of_attention) {
    return none
  }

  problem: Text = if not now.is_before(board.listed.day, period) {
    "You can't wait for a time that has begun."
  } else if board.rows.any(other => meets(other, period, use => use is :booked(_))) {
    "You can't wait for a time when you have a machine."
  } else if board.waiting.first_where(it => it.period.overlaps(period)) is some(request) {
    refusals.already_waiting(request.period)
  } else {
    return Verdict {
      is_fine: true,
      text: "You can wait for a place. If there's room in time, it's booked for you, and you get an email.",
    }
  }

  Verdict { is_fine: false, text: problem }
}

fn meets(row: Row, period: Period, is_wanted: fn(Use) -> Bool) -> Bool {
  row.cells.any(cell => cell.period.overlaps(period) and is_wanted(cell.use))
}

// A shift that has been shortened since the period was chosen has no points in what it lost.
fn points_left(listed: ListedShift, slot: Int) -> Int {
  index = slot - listed.shift.hours.from
  load = listed.loads.get(index) else return 0
  listed.limits[index] - load
}

// The period to offer first: as much as is open from `start`, up to two hours.
pub fn suggested_end(row: Row, start: Int) -> Int {
  var end = start
  while end < start + 4 and row.cells.any(cell => cell.period.from == end and cell.use is :open) {
    end += 1
  }

  max(end, start + 1)
}
