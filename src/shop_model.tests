// Takes generated steps in the real server and in paper_shop.tests, and compares what everyone is
// shown after each one. The shop is in New York, and its shifts are on both sides of midnight.
import calls { Edit, ExportCall, Seen }
import time { Date }
import server/scenarios { Checkpoint, TestClient, checkpoint, wait }
import ../share/headline { Headline }
import ../share/service { Status }
import ../share/shop_time { Period }
import ../share/skills { Kind, Level }
import ./account { joined, signed_in }
import ./bookings { ShownBooking }
import ./machines { Details }
import ./main { play }
import ./moves
import ./notices
import ./paper_shop { Fate, Line, PaperShop, Person, Span, Watch, Wish, never_back }
import ./people
import ./ratings { RatingChange, UnderWay }
import ./requests { ShownRequest, Wanted }
import ./roles { Role }
import ./sheet { Shift }
import ./shifts { ListedShift }
import ./students
import ./test_shop { id_of, march, rate, restart }
import ./timetable

type Three = Int where 0 <= it <= 2
type Four = Int where 0 <= it <= 3
type Six = Int where 0 <= it <= 5
type Eight = Int where 0 <= it <= 7

// Only six half hours of each day are used, so that steps often meet. `number` counts from March 1.
table Day     | number: Int | first_slot: Int {
  monday      | 0           | 42
  tuesday     | 1           | 0
  next_monday | 7           | 42
}

table Zone | title: Str         | half_hours_east: Int {
  new_york | "America/New_York" | -10
  chicago  | "America/Chicago"  | -12
  st_johns | "America/St_Johns" | -7
}

data Hours { start: Six, extra_slots: Six }

type Step =
  | reserve(student: Three, machine: Four, day: Day, start: Six, extra_slots: Three)
  | cancel(which: Six, sender: Three?)
  | cancel_newest(sender: Three?)
  | move(which: Six, machine: Four, sender: Three?)
  | move_over(which: Eight)  // to the other machine of its kind
  | move_newest
  | wait(student: Three, machine: Four, is_any: Bool, day: Day, start: Six, extra_slots: Three)
  | withdraw(which: Six, sender: Three?)
  | rate(student: Three, kind: Kind, level: Level)
  | take_out(machine: Four, back_on: Day?)
  | retire(machine: Four)
  | put_back(machine: Four)
  | post(day: Day, hours: Hours, extra_points: Six, is_weekly: Bool)
  | change_shift(which: Four, hours: Hours, extra_points: Six)
  | cancel_shift(which: Four)
  | toggle_disabled(student: Three)
  | toggle_role(student: Three)
  | dismiss(student: Three)
  | dismiss_all(student: Three, unseen: Three)
  | set_zone(Zone)
  | pass(extra_half_hours: Four)
  | crash

type Steps = List<Step> where it.size <= 24

const names: [Str] = ["ann", "bo", "cy"]

fn Day.span(self, hours: Hours) -> Span {
  first = 48 * @number + @first_slot
  Span { from: first + hours.start, to: first + min(hours.start + 1 + hours.extra_slots, 6) }
}

fn date_of(span: Span) -> Date { march(1 + span.from / 48) }

fn period_of(span: Span) -> Period {
  Period { from: span.from % 48, to: span.to - span.from / 48 * 48 }
}

fn span_of(day: Date, period: Period) -> Span {
  Span { from: 48 * (day.day - 1) + period.from, to: 48 * (day.day - 1) + period.to }
}

// The real shop, and its copy on paper.
data Shops {
  paper: PaperShop,
  zone: Zone = :new_york,
  admin: TestClient,
  clients: List<TestClient>,
  student_ids: List<Text>,
  machine_ids: List<Text>,
}

// Sends a call that has to be accepted just if it was on paper. A refusal has to be deliberate.
fn send_expecting<T: Owned>(sender: TestClient, call: ExportCall<T>, is_accepted: Bool) {
  if is_accepted {
    _ = sender.send(call)
  } else {
    expect sender.send(call) fails e and e.kind is :invalid | :forbidden | :not_found | :signed_out
  }
}

fn Shops.take_step(edit self, step: Step) {
  @ask_for(step)
  @paper.settle()
}

fn Shops.ask_for(edit self, step: Step) {
  match step {
    :reserve(student, machine, day, first, extra_slots) =>
      @reserve(student, machine, day.span(Hours { start: first, extra_slots }))
    :cancel(which, sender) => @cancel(copy (@paper.lines.get(which) else return), sender)
    :cancel_newest(sender) => @cancel(copy (@paper.lines.last() else return), sender)
    :move(which, machine, sender) =>
      @move(copy (@paper.lines.get(which) else return), machine, sender)
    :move_over(which) => @move_over(copy (@paper.lines.get(which) else return))
    :move_newest => @move_over(copy (@paper.lines.last() else return))
    :wait(student, machine, is_any, day, first, extra_slots) =>
      @join(student, machine, is_any, day.span(Hours { start: first, extra_slots }))
    :withdraw(which, sender) => {
      wish = copy (@paper.wishes.get(which) else return)
      client = if sender is some(number) { @clients[number] } else { @admin }
      call = Server.requests.withdraw(date_of(wish.span), wish.id)
      send_expecting(client, call, @paper.withdraw(wish, sender.map(it => Int(it))))
    }
    :rate(student, kind, level) => {
      change = @admin.send(Server.ratings.preview(@student_ids[student], kind, level)).change
      before = copy @paper
      is_accepted = @paper.rate(student, Int(kind), [0, 3, 2, 1][Int(level)])
      send_expecting(@admin, Server.ratings.sign_off(Seen.of(change), ""), is_accepted)
      @name_new_line(student)
      if is_accepted { @expect_warned_of_rating(change, before) }
    }
    :take_out(machine, back_on) => {
      (before, status) = (copy @paper, Status.down(back_on.map(day => march(1 + day.number))))
      is_accepted = @paper.take_out(machine, back_on?.number else never_back)
      @set_status(machine, status, is_accepted, before)
    }
    :retire(machine) => {
      before = copy @paper
      is_accepted = @paper.take_out(machine, never_back)
      @set_status(machine, :retired, is_accepted, before)
    }
    :put_back(machine) => {
      @paper.works_from[machine] = 0
      @set_status(machine, :in_service, true, @paper)
    }
    :post(day, hours, extra_points, is_weekly) => {
      (span, points, weeks) = (day.span(hours), 2 + extra_points, if is_weekly { 2 } else { 1 })
      call = Server.shifts.post(date_of(span), weeks, Shift { hours: period_of(span), points })
      send_expecting(@admin, call, @paper.post(Watch(span, points), weeks))
    }
    :change_shift(which, hours, extra_points) => {
      was = copy (@paper.shifts.get(which) else return)
      day = Day.all.first_where(it => it.number == was.span.from / 48) else return
      (listed, span, points) = (@find(was), day.span(hours), 2 + extra_points)
      change = Edit.of(listed.shift, Shift { hours: period_of(span), points })
      call = Server.shifts.update(listed.day, listed.id, change)
      send_expecting(@admin, call, @paper.change(was, Watch(span, points)))
    }
    :cancel_shift(which) => {
      (shift, before) = (copy (@paper.shifts.get(which) else return), copy @paper)
      listed = @find(shift)
      closing = @admin.send(Server.shifts.closing(listed.day, listed.id)) else never
      send_expecting(@admin, Server.shifts.cancel(Seen.of(closing), ""), @paper.call_off(shift))
      @expect_warned(closing.lost, before)
    }
    :toggle_disabled(student) => {
      is_disabled = not @paper.people[student].is_disabled
      @admin.send(Server.people.set_disabled(@student_ids[student], is_disabled))
      @paper.set_disabled(student, is_disabled)
      if not is_disabled { @clients[student] = signed_in(names[student]) }
    }
    :toggle_role(student) => {
      edit person = @paper.people[student]
      person.is_supervisor = not person.is_supervisor
      role = if person.is_supervisor { Role.supervisor } else { Role.student }
      @admin.send(Server.people.set_role(@student_ids[student], role))
    }
    :dismiss(student) => if not @paper.people[student].is_disabled {
      id = @paper.people[student].notices.pop() else return
      @clients[student].send(Server.notices.dismiss(id))
    }
    :dismiss_all(student, unseen) => if not @paper.people[student].is_disabled {
      all = copy @paper.people[student].notices
      shown = max(0, all.size - unseen)
      @paper.people[student].notices = all[shown..]
      @clients[student].send(Server.notices.dismiss_all(all[..shown]))
    }
    :set_zone(zone) => {
      is_accepted = @paper.move_zone(zone.half_hours_east - @zone.half_hours_east)
      send_expecting(@admin, Server.shifts.set_time_zone(zone.title), is_accepted)
      if is_accepted { @zone = zone }
    }
    :pass(extra_half_hours) => {
      wait(30m * (1 + extra_half_hours))
      @paper.pass(1 + extra_half_hours)
    }
    :crash => restart()
  }
}

fn Shops.reserve(edit self, student: Int, machine: Int, span: Span) {
  call = Server.bookings.reserve(date_of(span), @machine_ids[machine], period_of(span))
  line = @paper.line_for(student, machine, span)
    else return send_expecting(@clients[student], call, false)
  @paper.reserve(Line { ..line, id: @clients[student].send(call) })
}

fn Shops.cancel(edit self, line: Line, sender: Three?) {
  client = if sender is some(number) { @clients[number] } else { @admin }
  call = Server.bookings.cancel(date_of(line.span), line.id)
  send_expecting(client, call, @paper.cancel(line, sender.map(it => Int(it))))
}

fn Shops.move_over(edit self, line: Line) {
  @move(line, line.machine / 2 * 2 + 1 - line.machine % 2, none)
}

fn Shops.move(edit self, line: Line, machine: Int, sender: Three?) {
  (day, student) = (date_of(line.span), copy @clients[line.student])
  offered = @admin.send(Server.moves.offer(day, line.id))?.destinations else []
  expect offered.map(it => it.name.to_int() else never) == @paper.destinations(line)

  client = copy if sender is some(number) { @clients[number] } else { @admin }
  call = Server.moves.move(day, line.id, @machine_ids[machine])
  if not @paper.may_move(line, machine, sender.map(it => Int(it))) {
    return send_expecting(client, call, false)
  }

  id = client.send(call)
  giving = student.send(Server.notices.mine()).filter(it => {
    it.headline is :moved | :has_place and span_of(it.day, it.period).has(line.span.to - 1)
  })

  // No notice still gives them the old machine, and one new one gives them the new.
  expect giving.filter(it => it.machine == "{line.machine}").is_empty()
  moved = giving.filter(it => not @paper.people[line.student].notices.has(it.id))
  expect moved.map(it => copy it.machine) == ["{machine}"]
  @paper.move(line, machine, id, moved[0].id)
}

fn Shops.join(edit self, student: Int, machine: Int, is_any: Bool, span: Span) {
  kind = machine / 2
  wanted: Wanted = if is_any { :any_of(Kind.all[kind]) } else { :machine(@machine_ids[machine]) }
  call = Server.requests.join(date_of(span), wanted, period_of(span))
  var wish = Wish { id: "", student, machines: [machine], span }
  if is_any { wish.machines = [2 * kind, 2 * kind + 1] }
  if not @paper.may_wait(wish) { return send_expecting(@clients[student], call, false) }
  wish.id = @clients[student].send(call).id
  if @paper.place_for(wish) is some(line) { @paper.reserve(line) } else { @paper.wishes.push(wish) }
}

// The second part of a booking that was cut in two is the student's first that isn't over.
fn Shops.name_new_line(edit self, student: Int) {
  position = @paper.lines.find_where(line => line.id.is_empty()) else return
  upcoming = @admin.send(Server.students.progress(@student_ids[student])).upcoming
  @paper.lines[position].id = upcoming[0].id
}

fn Shops.set_status(self, machine: Int, status: Status, is_accepted: Bool, before: PaperShop) {
  change = @admin.send(Server.machines.status_change(@machine_ids[machine], status))
  send_expecting(@admin, Server.machines.set_status(Seen.of(change)), is_accepted)
  if is_accepted { @expect_warned(change.lost, before) }
}

fn Shops.find(self, shift: Watch) -> ListedShift {
  boards = @admin.send(Server.timetable.of_day(date_of(shift.span))).boards
  copy (boards.first_where(it => it.listed.shift.hours == period_of(shift.span)) else never).listed
}

// The supervisor was shown just the bookings that their decision then cost.
fn Shops.expect_warned(self, shown: [ShownBooking], before: PaperShop) {
  lost = before.lines.filter(was => was.span.times().any(time => {
    not @paper.lines.any(it => it.student == was.student and it.span.has(time))
  }))

  expect shown.map(it => copy it.id).sorted() == lost.map(it => copy it.id).sorted()
}

// They were told too if the booking that's under way would go on at more points.
fn Shops.expect_warned_of_rating(self, change: RatingChange, before: PaperShop) {
  var lost = copy change.lost
  if change.under_way is some(UnderWay { booking, outcome: :ended }) { lost.push(booking) }
  @expect_warned(lost, before)
  is_dearer = @paper.load(@paper.now) > before.load(before.now)
  expect (change.under_way?.outcome is some(:repriced)) == is_dearer
}

// ## Comparing

fn Shops.compare(self) {
  for number in [0, 1, 7, 8, 14] { @compare_sheet(number) }
  for student, person in @paper.people {
    if person.is_disabled {
      expect @clients[student].send(Server.notices.mine()) fails e and e.kind is :signed_out
    } else {
      @compare_own(student)
    }
  }
}

// The supervisor's sheet has every shift and booking of the day, including those that are over.
fn Shops.compare_sheet(self, day_number: Int) {
  sheet = @admin.send(Server.timetable.of_day(march(1 + day_number)))
  expect 48 * (sheet.now.day.day - 1) + sheet.now.slot == @paper.now

  var shifts = List<(Span, List<Int>)>(), lines = List<Line>()
  for board in sheet.boards {
    span = span_of(sheet.day, board.listed.shift.hours)
    limits = board.listed.limits.map(points => Int(points))
    shifts.push((span, limits))
    expect board.listed.loads == span.times().map(time => @paper.load(time))
    expect span.times().all(time => @paper.load(time) <= limits[time - span.from])
    expect board.waiting == @requests_on_paper(wish => span.holds(wish.span))
    for row in board.rows {
      for cell in row.cells {
        if cell.use is :booked(booking) { lines.push(@line_of(booking)) }
      }
    }
  }

  expect shifts
    == @paper.shifts
      .filter(it => it.span.from / 48 == day_number)
      .sorted_by(it => it.span.from)
      .map(it => (it.span, copy it.points))
  expect lines.sorted_by(it => copy it.id)
    == @paper.lines.filter(it => it.span.from / 48 == day_number).sorted_by(it => copy it.id)
}

fn Shops.requests_on_paper(self, is_shown: fn(Wish) -> Bool) -> List<ShownRequest> {
  @paper.wishes.filter(is_shown).map(wish => ShownRequest {
    id: wish.id,
    day: date_of(wish.span),
    period: period_of(wish.span),
    machine: if wish.machines is [only] {
      "{only}"
    } else {
      "Any {Kind.all[wish.machines[0] / 2].name}"
    },
    student: names[wish.student],
    points: @paper.points_for(wish),
    lacks_machine: @paper.lacks_machine(wish),
    lacks_attention: @paper.lacks_attention(wish),
    older: @paper.wishes[..@paper.wishes.find(wish) else never].count(
      it => it.span.meets(wish.span)
    ),
  })
}

fn Shops.line_of(self, booking: ShownBooking) -> Line {
  Line {
    id: booking.id,
    student: @student_ids.find(booking.student_id) else never,
    machine: booking.machine.to_int() else never,
    span: span_of(booking.day, booking.period),
    points: booking.points,
  }
}

table fate_in(headline: Headline) -> Fate? {
  :has_place or :moved         => :held
  :moved_since                 => :moved
  :had_place                   => :canceled
  :canceled or :request_closed => none
}

fn Shops.compare_own(self, student: Int) {
  (client, person) = (@clients[student], @paper.people[student])
  progress = client.send(Server.students.my_progress())
  own = @paper.lines.filter(line => line.student == student).sorted_by(line => line.span.from)
  expect progress.upcoming.map(it => @line_of(it)) == own.filter(line => line.span.to > @paper.now)
  expect client.send(Server.notices.mine()).map(it => copy it.id).sorted()
    == person.notices.sorted()
  for notice in client.send(Server.notices.mine()) {
    expect fate_in(notice.headline)
      == @paper.places.first_where(it => it.notice_id == notice.id)?.fate
    if notice.headline is not :moved | :has_place { continue }
    held = own.filter(line => "{line.machine}" == notice.machine)
    expect span_of(notice.day, notice.period).times().all(time => held.any(it => it.span.has(time)))
  }

  expect client.send(Server.requests.mine())
    == @requests_on_paper(wish => wish.student == student).sorted_by(it => (it.day, it.period.from))
  for kind, skill in progress.skills {
    times = own.filter(line => line.machine / 2 == kind).flat_map(line => line.span.times())
    expect [0, 3, 2, 1][Int(skill.level)] == person.points[kind]
    expect skill.slots_worked == times.count(time => time < @paper.now)
  }

  // Their sheet offers just what they could reserve, and names nobody else.
  if person.is_supervisor { return }
  sheet = client.send(Server.timetable.of_day(none))
  expect sheet.boards.flat_map(board => copy board.waiting).all(it => it.student == names[student])
  for row in sheet.boards.flat_map(board => copy board.rows) {
    machine = row.name.to_int() else never
    for cell in row.cells {
      line = @paper.line_for(student, machine, span_of(sheet.day, cell.period))
      expect (cell.use is :open) == (line is not none)
      if cell.use is :booked(booking) { expect booking.student_id == @student_ids[student] }
    }
  }
}

// Whatever the step was, each student whom it left notices gets one mail, with a line for each.
fn Shops.compare_mail(self, before: PaperShop, since: Checkpoint) {
  wait(2s)
  for student, person in @paper.people {
    told = person.notices.filter(id => not before.people[student].notices.has(id))
    lost = told.count(id => before.lines.any(line => line.id == id))
    gained = before.wishes.count(
      wish => wish.student == student and @paper.lines.any(it => it.id == wish.id)
    )
    moved = told.count(id => not id.ends_with("-request")) - lost
    listed = since.outgoing_calls("MAIL {names[student]}@example.com")
      .map(mail => { count_lines(mail.body) })

    if told.is_empty() {
      expect listed.is_empty()
    } else {
      expect listed == [(lost, told.size - lost - gained - moved, gained, moved)]
    }
  }
}

// How many bookings a mail says were canceled, how many requests closed, how many places given, and
// how many bookings moved.
fn count_lines(body: Str) -> (Int, Int, Int, Int) {
  (
    body.lines().count(line => line.starts_with("Canceled: ")),
    body.lines().count(line => line.starts_with("Request closed: ")),
    body.lines().count(line => line.starts_with("You have a place: ")),
    body.lines().count(line => line.starts_with("You have a new machine: ")),
  )
}

// ## The runs

// Each begins at 8:30 pm on Monday.
const opening: [Step] = [
  :rate(0, :lathe, :beginner),
  :rate(0, :mill, :beginner),
  :rate(1, :lathe, :improving),
  :rate(1, :mill, :improving),
  :rate(2, :lathe, :practiced),
  :rate(2, :mill, :practiced),
  :post(:monday, Hours { start: 0, extra_slots: 5 }, 3, true),
  :post(:tuesday, Hours { start: 0, extra_slots: 3 }, 2, false),
]

// These fill the shifts at times, so that even a few steps meet the limit.
const first_bookings: [Step] = [
  :reserve(0, 0, :monday, 2, 1),
  :reserve(1, 2, :monday, 0, 2),
  :reserve(2, 1, :monday, 3, 2),
  :reserve(2, 1, :tuesday, 0, 2),
  :reserve(0, 2, :tuesday, 1, 1),
  :reserve(2, 0, :next_monday, 0, 0),
]

fn compare_through(steps: [Step], booked: [Step] = first_bookings, requests: [Step] = []) {
  play(() => {
    (admin, clients) = (signed_in("admin"), names.map(name => joined(name)))
    admin.send(Server.shifts.set_time_zone(Zone.new_york.title))
    machine_ids = List.filled_by(4, machine => {
      admin.send(Server.machines.add(Kind.all[machine / 2], Details {
        name: "{machine}",
        model: "",
      }))
    })

    wait(16h + 31m)
    paper = PaperShop { now: 41, wall: 41, people: List.filled(3, Person { points: [0, 0] }) }
    var shops = Shops {
      paper,
      admin,
      student_ids: clients.map(it => id_of(it)),
      clients,
      machine_ids,
    }

    for step in opening { shops.take_step(step) }
    for step in booked { shops.take_step(step) }
    for step in requests { shops.take_step(step) }
    expect shops.paper.lines.size == booked.size and shops.paper.wishes.size == requests.size
    for step in steps {
      (before, since) = (copy shops.paper, checkpoint())
      shops.take_step(step)
      shops.compare()
      shops.compare_mail(before, since)
    }
  })
}

test "the server agrees with a plain list of bookings" (steps: Steps) with scenarios {
  set_time_limit(120s)
  compare_through(steps)
}

test "they agree through a night that has every kind of step" with scenarios {
  set_time_limit(120s)
  compare_through([
    :set_zone(:chicago),
    :set_zone(:new_york),
    :set_zone(:st_johns),
    :pass(1),
    :rate(1, :mill, :practiced),
    :rate(2, :lathe, :beginner),
    :set_zone(:st_johns),
    :pass(3),
    :pass(0),
    :set_zone(:chicago),
    :crash,
    :cancel(0, 1),
    :toggle_role(1),
    :rate(1, :mill, :beginner),
    :cancel(0, 1),
    :move(3, 0, 1),
    :toggle_role(1),
    :move(3, 1, 1),
    :take_out(2, :next_monday),
    :dismiss(0),
    :pass(2),
    :move_over(5),
    :change_shift(2, Hours { start: 0, extra_slots: 5 }, 4),
    :reserve(1, 3, :tuesday, 0, 2),
    :reserve(0, 0, :tuesday, 1, 2),
    :put_back(2),
    :pass(1),
    :toggle_disabled(1),
    :toggle_disabled(1),
    :retire(1),
    :dismiss_all(2, 0),
    :take_out(0, :tuesday),
    :cancel_shift(2),
    :post(:tuesday, Hours { start: 3, extra_slots: 2 }, 0, true),
    // Next Monday, Ann is given Bo's mill from the list, and Cy gives up waiting for it.
    :reserve(1, 3, :next_monday, 2, 1),
    :wait(0, 3, false, :next_monday, 2, 1),
    :wait(2, 3, false, :next_monday, 3, 0),
    :withdraw(1, 2),
    :cancel_newest(1),
    :move_newest,
  ])
}

// At 10:00 pm Ann's booking is in its first half hour, Bo's is in its last, and Cy's is next.
test "they agree on any two sign-offs while bookings are under way" (
  student: Three,
  extra_half_hours: Three,
  first: Level,
  second: Level,
) with scenarios {
  set_time_limit(120s)
  kind = if student == 1 { Kind.mill } else { Kind.lathe }
  compare_through([
    :pass(2),
    :rate(student, kind, first),
    :pass(extra_half_hours),
    :rate(student, kind, second),
  ])
}

// Bo's booking begins at 9:00 pm and ends at 10:30, and the other mill is idle.
test "they agree on two moves of a booking, whenever they come and whatever follows"
    with scenarios {
  set_time_limit(120s)
  compare_through([
    :pass(each(0, 1)),
    :move_over(1),
    each(Step.pass(0), Step.rate(1, :mill, :practiced), Step.rate(1, :mill, :beginner)),
    :move_over(each(5, 6)),
    :pass(0),
    each(Step.retire(2), Step.retire(3)),
  ])
}

// Monday's shift takes 2, 2, 5, 4, 1 and 1 of its 5 points. After each change, Bo tries to book its
// last half hour, or Cy's rating is lowered.
test "they agree on any two changes to the points of a shift that's under way" (
  extra_half_hours: Three,
  first: Six,
  second: Six,
) with scenarios {
  set_time_limit(120s)
  whole = Hours { start: 0, extra_slots: 5 }
  compare_through([
    :pass(3),
    :change_shift(0, whole, first),
    :reserve(1, 3, :monday, 5, 0),
    :pass(extra_half_hours),
    :change_shift(0, whole, second),
    :rate(2, :lathe, :beginner),
  ])
}

test "they agree on each kind of decision that costs a student several bookings" with scenarios {
  set_time_limit(120s)
  decision = each(
    Step.rate(2, :lathe, :unrated),
    Step.rate(2, :lathe, :beginner),
    Step.take_out(1, none),
    Step.retire(1),
    Step.cancel_shift(0),
    Step.toggle_disabled(2),
  )
  compare_through([:reserve(2, 1, :monday, 0, 0), :pass(0), decision, :dismiss_all(2, 1)])
}

// What a supervisor does to the shifts and the clock while nothing is booked.
type SetupStep =
  | change_shift(which: Three, hours: Hours, extra_points: Six)
  | cancel_shift(which: Three)
  | post(day: Day, hours: Hours, extra_points: Six)
  | set_zone(Zone)
  | pass

type SetupSteps = List<SetupStep> where it.size <= 10

fn SetupStep.step(self) -> Step {
  match self {
    :change_shift(which, hours, extra_points) => :change_shift(which, hours, extra_points)
    :cancel_shift(which) => :cancel_shift(which)
    :post(day, hours, extra_points) => :post(day, hours, extra_points, false)
    :set_zone(zone) => :set_zone(zone)
    :pass => :pass(1)
  }
}

// St. John's is as far east as these go, and Chicago as far west. Monday's shift is under way there
// when it's first changed or canceled.
test "they agree on whatever was done to the shifts before the clock went back" (
  extra_half_hours: Three,
  extra_points: Six?,
  steps: SetupSteps,
) with scenarios {
  set_time_limit(120s)
  whole = Hours { start: 0, extra_slots: 5 }
  decision = extra_points.map(it => Step.change_shift(0, whole, it)) else :cancel_shift(0)
  first: List<Step> = [:set_zone(:st_johns), :pass(extra_half_hours), decision]
  last: List<Step> = [:set_zone(:chicago), :reserve(0, 0, :monday, 3, 1)]
  compare_through(first + steps.map(it => it.step()) + last, booked: [])
}

// The clock goes from 12:30 am on Tuesday back to 10:00 pm on Monday.
test "they agree when the clock goes back past midnight" with scenarios {
  set_time_limit(120s)
  whole = Hours { start: 0, extra_slots: 5 }
  compare_through(
    [
      :set_zone(:st_johns),
      :pass(2),
      each(Step.change_shift(0, whole, 0), Step.cancel_shift(0)),
      :pass(1),
      each(Step.change_shift(2, whole, 5), Step.cancel_shift(1), Step.cancel_shift(2)),
      :set_zone(:chicago),
      :reserve(0, 0, :monday, 3, 1),
      :reserve(0, 0, :tuesday, 0, 0),
    ],
    booked: [],
  )
}

// What can happen to Cy's place from the list, which is lathe 0 for 9:00–10:30 pm.
const turns_of_fate: [Step] = [
  :pass(0),
  :cancel_newest(none),
  :cancel_newest(2),
  :move_newest,
  :rate(2, :lathe, :improving),
  :rate(2, :lathe, :beginner),
  :rate(2, :lathe, :unrated),
  :reserve(2, 0, :monday, 1, 1),
  :reserve(2, 0, :monday, 2, 0),
  :retire(0),
  :cancel_shift(0),
]

type Turn = Int where 0 <= it <= 10
type Turns = List<Turn> where it.size <= 6

test "they agree on what a notice says of a place, whatever becomes of it" (
  early: Turn,
  later: Turns,
) with scenarios {
  set_time_limit(120s)
  begun: List<Step> = [:cancel(0, 0), :pass(0), turns_of_fate[early], :pass(0)]
  last: List<Step> = [:cancel_newest(none)]
  compare_through(
    begun + later.map(turn => turns_of_fate[turn]) + last,
    booked: [:reserve(0, 0, :monday, 0, 2)],
    requests: [:wait(2, 0, false, :monday, 0, 2)],
  )
}

// None of these fits after the opening, and some compete for one machine or for the same points.
const queue: [Step] = [
  :wait(2, 2, true, :monday, 2, 0),
  :wait(1, 1, false, :monday, 3, 1),
  :wait(0, 2, false, :monday, 0, 1),
  :wait(2, 2, false, :monday, 0, 1),
  :wait(1, 0, true, :tuesday, 1, 1),
  :wait(0, 1, false, :monday, 4, 1),
  :wait(0, 0, false, :next_monday, 0, 0),
  :wait(1, 0, false, :next_monday, 0, 1),
]

test "they agree while students are waiting" (steps: Steps) with scenarios {
  set_time_limit(120s)
  compare_through(steps, requests: queue)
}

test "they agree on each kind of change that books or closes a request" with scenarios {
  set_time_limit(120s)
  change = each(
    Step.cancel(0, 0),
    Step.cancel(1, none),
    Step.cancel(2, 2),
    Step.cancel(5, 2),
    Step.move_over(1),
    Step.move_over(5),
    Step.rate(0, :lathe, :practiced),
    Step.rate(1, :lathe, :beginner),
    Step.rate(2, :lathe, :unrated),
    Step.take_out(1, :tuesday),
    Step.retire(2),
    Step.change_shift(0, Hours { start: 0, extra_slots: 5 }, 5),
    Step.cancel_shift(0),
    Step.toggle_disabled(2),
    Step.toggle_role(1),
    Step.withdraw(2, none),
    Step.reserve(0, 3, :monday, 5, 0),
    Step.set_zone(:chicago),
  )
  compare_through(
    [change, :pass(1), :put_back(1), :cancel(1, none), :cancel(0, none)],
    requests: queue,
  )
}
