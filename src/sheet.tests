fn period(from: Int, to: Int) -> Period { Period { from, to } }

fn booking(student_id: Str, machine_id: Str, during: Period, points: Points) -> Booking {
  Booking { student_id, machine_id, kind: :lathe, period: during, points }
}

// A shift of 4 points from 9:00 to noon. Ann takes 3 of them on the first lathe, from 10:00 to
// 11:00.
fn morning() -> Sheet {
  Sheet {}.with_shift("am", Shift { hours: period(18, 24), points: 4 })
    .with_booking("1", booking("ann", "first", period(20, 22), 3))
}

test "an idle machine can't be booked without the attention to go with it" {
  expect morning().obstacle(booking("bo", "second", period(18, 24), 2))
    == Obstacle.short_of_attention(20, 1)
  expect morning().obstacle(booking("bo", "second", period(18, 24), 1)) is none
}

test "a booking may begin just as another ends" {
  expect morning().obstacle(booking("bo", "first", each(period(18, 20), period(22, 24)), 3)) is none
}

test "a machine has one student at a time, and a student one machine" {
  expect morning().obstacle(booking("bo", "first", period(21, 23), 1))
    == Obstacle.machine_taken(period(20, 22))
  expect morning().obstacle(booking("ann", "second", period(21, 23), 1))
    == Obstacle.student_busy(period(20, 22))
}

test "a booking lies within one shift" {
  two_shifts = morning().with_shift("pm", Shift { hours: period(24, 30), points: 4 })
  wanted = booking("bo", "second", each(period(17, 19), period(23, 25), period(30, 31)), 1)
  expect two_shifts.obstacle(wanted) == Obstacle.outside_shifts
}

test "a shift can't overlap another, or be cut below its bookings" {
  expect morning()
    .with_shift("pm", Shift { hours: period(23, 30), points: 4 }) fails ShiftProblem.overlaps(_)
  expect morning().with_shift("am", Shift {
    hours: period(18, 21),
    points: 4,
  }) fails ShiftProblem.strands_booking(_)

  expect morning()
    .with_shift("am", Shift { hours: period(18, 24), points: 2 }) fails ShiftProblem.too_few_points(
      20,
      3,
    )
  expect morning().with_shift("am", Shift { hours: period(20, 22), points: 3 }).load(21) == 3
}

// An earlier release could turn the clock back and leave old points, which students then booked.
test "reopening leaves the half hours that weren't over, and so costs nobody a booking" {
  lowered = Shift { hours: period(18, 24), points: 2, earlier_points: List.filled(22, 4) }
  shift = copy morning().with_shift("am", lowered).reopened(19, 20).shifts["am"]
  expect shift.hours.slots().map(slot => shift.points_at(slot)) == [4, 2, 4, 4, 2, 2]
}

test "a booking moves whole in a full shift, unless the machine is taken for any of it" {
  full = morning().with_booking("2", booking("bo", "second", period(21, 23), 1))
  slot = each(0, 20)
  expect full.moved("1", "third", slot, "1").bookings["1"]
    == booking("ann", "third", period(20, 22), 3)
  expect full.moved("1", "second", slot, "1") fails Obstacle.machine_taken(Period {
    from: 21,
    to: 23,
  })
}

test "a move leaves the half hours that are over, and doesn't need the machine for those" {
  sheet = morning().with_booking("2", booking("bo", "second", period(19, 21), 1))
  moved = sheet.moved("1", "second", 21, "rest")
  expect moved.bookings["1"] == booking("ann", "first", period(20, 21), 3)
  expect moved.bookings["rest"] == booking("ann", "second", period(21, 22), 3)
}

type Few = Int where 0 <= it <= 3
data Reservation { student: Few, machine: Few, start: Few, extra_slots: Few, extra_points: Few }

// The model is a paper sheet, with a line for each half hour that lists who is where.
test "reserving agrees with a paper sheet" (reservations: List<Reservation>) {
  var sheet = Sheet {}.with_shift("am", Shift { hours: period(0, 6), points: 5 })
  var paper = List.filled(7, List<Reservation>())
  for number, reservation in reservations {
    Reservation { student, machine, start, extra_slots, extra_points } = reservation
    end = start + 1 + extra_slots
    fits = end <= 6 and paper[start..end].all(line => {
      line.all(other => other.student != student and other.machine != machine)
        and line.sum(other => other.extra_points + 1) + extra_points + 1 <= 5
    })

    wanted = booking("{student}", "{machine}", period(start, end), extra_points + 1)
    expect (sheet.obstacle(wanted) is none) == fits
    if not fits { continue }
    sheet = sheet.with_booking("{number}", wanted)
    for slot in start..end { paper[slot].push(reservation) }
  }

  for slot, line in paper {
    expect sheet.load(slot) == line.sum(other => other.extra_points + 1)
  }
}
