// Compares what the real server shows and mails everyone with what paper_shop.tests says.
import server/scenarios { Checkpoint, wait }
import ../share/headline { Headline }
import ../share/skills { Kind }
import ./bookings { ShownBooking }
import ./model_steps { Shops, date_of, names, period_of, span_of }
import ./notices
import ./paper_shop { Fate, Line, PaperShop, Span, Wish }
import ./requests { ShownRequest }
import ./students
import ./test_shop { march }
import ./timetable

pub fn compare_screens(shops: Shops) {
  for number in [0, 1, 7, 8, 14] { compare_sheet(shops, number) }
  for student, person in shops.paper.people {
    if person.is_disabled {
      expect shops.clients[student].send(Server.notices.mine()) fails e and e.kind is :signed_out
    } else {
      compare_own(shops, student)
    }
  }
}

// The supervisor's sheet has every shift and booking of the day, including those that are over.
fn compare_sheet(shops: Shops, day_number: Int) {
  sheet = shops.admin.send(Server.timetable.of_day(march(1 + day_number)))
  expect 48 * (sheet.now.day.day - 1) + sheet.now.slot == shops.paper.now

  var shifts = List<(Span, List<Int>)>(), lines = List<Line>()
  for board in sheet.boards {
    span = span_of(sheet.day, board.listed.shift.hours)
    limits = board.listed.limits.map(points => Int(points))
    shifts.push((span, limits))
    expect board.listed.loads == span.times().map(time => shops.paper.load(time))
    expect span.times().all(time => shops.paper.load(time) <= limits[time - span.from])
    expect board.waiting == requests_on_paper(shops, wish => span.holds(wish.span))
    for row in board.rows {
      for cell in row.cells {
        if cell.use is :booked(booking) { lines.push(line_of(shops, booking)) }
      }
    }
  }

  expect shifts
    == shops.paper.shifts
      .filter(it => it.span.from / 48 == day_number)
      .sorted_by(it => it.span.from)
      .map(it => (it.span, copy it.points))
  expect lines.sorted_by(it => copy it.id)
    == shops.paper.lines.filter(it => it.span.from / 48 == day_number).sorted_by(it => copy it.id)
}

fn requests_on_paper(shops: Shops, is_shown: fn(Wish) -> Bool) -> List<ShownRequest> {
  shops.paper.wishes.filter(is_shown).map(wish => ShownRequest {
    id: wish.id,
    day: date_of(wish.span),
    period: period_of(wish.span),
    machine: if wish.machines is [only] {
      "{only}"
    } else {
      "Any {Kind.all[wish.machines[0] / 2].name}"
    },
    student: names[wish.student],
    points: shops.paper.points_for(wish),
    lacks_machine: shops.paper.lacks_machine(wish),
    lacks_attention: shops.paper.lacks_attention(wish),
    older: shops.paper.wishes[..shops.paper.wishes.find(wish) else never].count(
      it => it.span.meets(wish.span)
    ),
  })
}

fn line_of(shops: Shops, booking: ShownBooking) -> Line {
  Line {
    id: booking.id,
    student: shops.student_ids.find(booking.student_id) else never,
    machine: booking.machine.to_int() else never,
    span: span_of(booking.day, booking.period),
    points: booking.points,
  }
}

table fate_in(headline: Headline) -> Fate? {
  :has_place or :moved         => :held
  :moved_since                 => :moved
  :had_place                   => :canceled
  :canceled or :request_closed => none
}

fn compare_own(shops: Shops, student: Int) {
  (client, person) = (shops.clients[student], shops.paper.people[student])
  progress = client.send(Server.students.my_progress())
  own = shops.paper.lines.filter(line => line.student == student).sorted_by(line => line.span.from)
  expect progress.upcoming.map(it => line_of(shops, it))
    == own.filter(line => line.span.to > shops.paper.now)
  expect client.send(Server.notices.mine()).map(it => copy it.id).sorted()
    == person.notices.sorted()
  for notice in client.send(Server.notices.mine()) {
    expect fate_in(notice.headline)
      == shops.paper.places.first_where(it => it.notice_id == notice.id)?.fate
    if notice.headline is not :moved | :has_place { continue }
    held = own.filter(line => "{line.machine}" == notice.machine)
    expect span_of(notice.day, notice.period).times().all(time => held.any(it => it.span.has(time)))
  }

  expect client.send(Server.requests.mine())
    == requests_on_paper(shops, wish => wish.student == student)
      .sorted_by(it => (it.day, it.period.from))
  for kind, skill in progress.skills {
    times = own.filter(line => line.machine / 2 == kind).flat_map(line => line.span.times())
    expect [0, 3, 2, 1][Int(skill.level)] == person.points[kind]
    expect skill.slots_worked == times.count(time => time < shops.paper.now)
  }

  // Their sheet offers just what they could reserve, and names nobody else.
  if person.is_supervisor { return }
  sheet = client.send(Server.timetable.of_day(none))
  expect sheet.boards.flat_map(board => copy board.waiting).all(it => it.student == names[student])
  for row in sheet.boards.flat_map(board => copy board.rows) {
    machine = row.name.to_int() else never
    for cell in row.cells {
      line = shops.paper.line_for(student, machine, span_of(sheet.day, cell.period))
      expect (cell.use is :open) == (line is not none)
      if cell.use is :booked(booking) { expect booking.student_id == shops.student_ids[student] }
    }
  }
}

// Whatever the step was, each student whom it left notices gets one mail, with a line for each.
pub fn compare_mail(shops: Shops, before: PaperShop, since: Checkpoint) {
  wait(2s)
  for student, person in shops.paper.people {
    told = person.notices.filter(id => not before.people[student].notices.has(id))
    lost = told.count(id => before.lines.any(line => line.id == id))
    gained = before.wishes.count(
      wish => wish.student == student and shops.paper.lines.any(it => it.id == wish.id)
    )
    moved = told.count(id => not id.ends_with("-request")) - lost
    listed = since.outgoing_calls("MAIL {names[student]}@example.com")
      .map(mail => { count_lines(mail.body) })

    if told.is_empty() {
      expect listed.is_empty()
    } else {
      expect listed == [(lost, told.size - lost - gained - moved, gained, moved)]
    }
  }
}

// How many bookings a mail says were canceled, how many requests closed, how many places given, and
// how many bookings moved.
fn count_lines(body: Str) -> (Int, Int, Int, Int) {
  (
    body.lines().count(line => line.starts_with("Canceled: ")),
    body.lines().count(line => line.starts_with("Request closed: ")),
    body.lines().count(line => line.starts_with("You have a place: ")),
    body.lines().count(line => line.starts_with("You have a new machine: ")),
  )
}
