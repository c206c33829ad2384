// The steps that shop_model.tests takes, each in both the real server and paper_shop.tests. The
// shop is in New York, and its shifts are on both sides of midnight.
import calls { Edit, ExportCall, Seen }
import time { Date }
import server/scenarios { TestClient, wait }
import ../share/service { Status }
import ../share/shop_time { Period }
import ../share/skills { Kind, Level }
import ./account { signed_in }
import ./bookings { ShownBooking }
import ./machines
import ./moves
import ./notices
import ./paper_shop { Line, PaperShop, Span, Watch, Wish, never_back }
import ./people
import ./ratings { RatingChange, UnderWay }
import ./requests { Wanted }
import ./roles { Role }
import ./sheet { Shift }
import ./shifts { ListedShift }
import ./students
import ./test_shop { march, restart }
import ./timetable

pub type Three = Int where 0 <= it <= 2
type Four = Int where 0 <= it <= 3
pub type Six = Int where 0 <= it <= 5
type Eight = Int where 0 <= it <= 7

// Only six half hours of each day are used, so that steps often meet. `number` counts from March 1.
pub table Day | number: Int | first_slot: Int {
  monday      | 0           | 42
  tuesday     | 1           | 0
  next_monday | 7           | 42
}

pub table Zone | title: Str         | half_hours_east: Int {
  new_york     | "America/New_York" | -10
  chicago      | "America/Chicago"  | -12
  st_johns     | "America/St_Johns" | -7
}

pub data Hours { start: Six, extra_slots: Six }

pub type Step =
  | reserve(student: Three, machine: Four, day: Day, start: Six, extra_slots: Three)
  | cancel(which: Six, sender: Three?)
  | cancel_newest(sender: Three?)
  | move(which: Six, machine: Four, sender: Three?)
  | move_over(which: Eight)  // to the other machine of its kind
  | move_newest
  | wait(student: Three, machine: Four, is_any: Bool, day: Day, start: Six, extra_slots: Three)
  | withdraw(which: Six, sender: Three?)
  | rate(student: Three, kind: Kind, level: Level)
  | take_out(machine: Four, back_on: Day?)
  | retire(machine: Four)
  | put_back(machine: Four)
  | post(day: Day, hours: Hours, extra_points: Six, is_weekly: Bool)
  | change_shift(which: Four, hours: Hours, extra_points: Six)
  | cancel_shift(which: Four)
  | toggle_disabled(student: Three)
  | toggle_role(student: Three)
  | dismiss(student: Three)
  | dismiss_all(student: Three, unseen: Three)
  | set_zone(Zone)
  | pass(extra_half_hours: Four)
  | crash

pub const names: [Str] = ["ann", "bo", "cy"]

fn Day.span(self, hours: Hours) -> Span {
  first = 48 * @number + @first_slot
  Span { from: first + hours.start, to: first + min(hours.start + 1 + hours.extra_slots, 6) }
}

pub fn date_of(span: Span) -> Date { march(1 + span.from / 48) }

pub fn period_of(span: Span) -> Period {
  Period { from: span.from % 48, to: span.to - span.from / 48 * 48 }
}

pub fn span_of(day: Date, period: Period) -> Span {
  Span { from: 48 * (day.day - 1) + period.from, to: 48 * (day.day - 1) + period.to }
}

// The real shop, and its copy on paper.
pub data Shops {
  paper: PaperShop,
  zone: Zone = :new_york,
  admin: TestClient,
  clients: List<TestClient>,
  student_ids: List<Text>,
  machine_ids: List<Text>,
}

// Sends a call that has to be accepted just if it was on paper. A refusal has to be deliberate.
fn send_expecting<T: Owned>(sender: TestClient, call: ExportCall<T>, is_accepted: Bool) {
  if is_accepted {
    _ = sender.send(call)
  } else {
    expect sender.send(call) fails e and e.kind is :invalid | :forbidden | :not_found | :signed_out
  }
}

pub fn Shops.take_step(edit self, step: Step) {
  @ask_for(step)
  @paper.settle()
}

fn Shops.ask_for(edit self, step: Step) {
  match step {
    :reserve(student, machine, day, first, extra_slots) =>
      @reserve(student, machine, day.span(Hours { start: first, extra_slots }))
    :cancel(which, sender) => @cancel(copy (@paper.lines.get(which) else return), sender)
    :cancel_newest(sender) => @cancel(copy (@paper.lines.last() else return), sender)
    :move(which, machine, sender) =>
      @move(copy (@paper.lines.get(which) else return), machine, sender)
    :move_over(which) => @move_over(copy (@paper.lines.get(which) else return))
    :move_newest => @move_over(copy (@paper.lines.last() else return))
    :wait(student, machine, is_any, day, first, extra_slots) =>
      @join(student, machine, is_any, day.span(Hours { start: first, extra_slots }))
    :withdraw(which, sender) => {
      wish = copy (@paper.wishes.get(which) else return)
      client = if sender is some(number) { @clients[number] } else { @admin }
      call = Server.requests.withdraw(date_of(wish.span), wish.id)
      send_expecting(client, call, @paper.withdraw(wish, sender.map(it => Int(it))))
    }
    :rate(student, kind, level) => {
      change = @admin.send(Server.ratings.preview(@student_ids[student], kind, level)).change
      before = copy @paper
      is_accepted = @paper.rate(student, Int(kind), [0, 3, 2, 1][Int(level)])
      send_expecting(@admin, Server.ratings.sign_off(Seen.of(change), ""), is_accepted)
      @name_new_line(student)
      if is_accepted { @expect_warned_of_rating(change, before) }
    }
    :take_out(machine, back_on) => {
      (before, status) = (copy @paper, Status.down(back_on.map(day => march(1 + day.number))))
      is_accepted = @paper.take_out(machine, back_on?.number else never_back)
      @set_status(machine, status, is_accepted, before)
    }
    :retire(machine) => {
      before = copy @paper
      is_accepted = @paper.take_out(machine, never_back)
      @set_status(machine, :retired, is_accepted, before)
    }
    :put_back(machine) => {
      @paper.works_from[machine] = 0
      @set_status(machine, :in_service, true, @paper)
    }
    :post(day, hours, extra_points, is_weekly) => {
      (span, points, weeks) = (day.span(hours), 2 + extra_points, if is_weekly { 2 } else { 1 })
      call = Server.shifts.post(date_of(span), weeks, Shift { hours: period_of(span), points })
      send_expecting(@admin, call, @paper.post(Watch(span, points), weeks))
    }
    :change_shift(which, hours, extra_points) => {
      was = copy (@paper.shifts.get(which) else return)
      day = Day.all.first_where(it => it.number == was.span.from / 48) else return
      (listed, span, points) = (@find(was), day.span(hours), 2 + extra_points)
      change = Edit.of(listed.shift, Shift { hours: period_of(span), points })
      call = Server.shifts.update(listed.day, listed.id, change)
      send_expecting(@admin, call, @paper.change(was, Watch(span, points)))
    }
    :cancel_shift(which) => {
      (shift, before) = (copy (@paper.shifts.get(which) else return), copy @paper)
      listed = @find(shift)
      closing = @admin.send(Server.shifts.closing(listed.day, listed.id)) else never
      send_expecting(@admin, Server.shifts.cancel(Seen.of(closing), ""), @paper.call_off(shift))
      @expect_warned(closing.lost, before)
    }
    :toggle_disabled(student) => {
      is_disabled = not @paper.people[student].is_disabled
      @admin.send(Server.people.set_disabled(@student_ids[student], is_disabled))
      @paper.set_disabled(student, is_disabled)
      if not is_disabled { @clients[student] = signed_in(names[student]) }
    }
    :toggle_role(student) => {
      edit person = @paper.people[student]
      person.is_supervisor = not person.is_supervisor
      role = if person.is_supervisor { Role.supervisor } else { Role.student }
      @admin.send(Server.people.set_role(@student_ids[student], role))
    }
    :dismiss(student) => if not @paper.people[student].is_disabled {
      id = @paper.people[student].notices.pop() else return
      @clients[student].send(Server.notices.dismiss(id))
    }
    :dismiss_all(student, unseen) => if not @paper.people[student].is_disabled {
      all = copy @paper.people[student].notices
      shown = max(0, all.size - unseen)
      @paper.people[student].notices = all[shown..]
      @clients[student].send(Server.notices.dismiss_all(all[..shown]))
    }
    :set_zone(zone) => {
      is_accepted = @paper.move_zone(zone.half_hours_east - @zone.half_hours_east)
      send_expecting(@admin, Server.shifts.set_time_zone(zone.title), is_accepted)
      if is_accepted { @zone = zone }
    }
    :pass(extra_half_hours) => {
      wait(30m * (1 + extra_half_hours))
      @paper.pass(1 + extra_half_hours)
    }
    :crash => restart()
  }
}

fn Shops.reserve(edit self, student: Int, machine: Int, span: Span) {
  call = Server.bookings.reserve(date_of(span), @machine_ids[machine], period_of(span))
  line = @paper.line_for(student, machine, span)
    else return send_expecting(@clients[student], call, false)
  @paper.reserve(Line { ..line, id: @clients[student].send(call) })
}

fn Shops.cancel(edit self, line: Line, sender: Three?) {
  client = if sender is some(number) { @clients[number] } else { @admin }
  call = Server.bookings.cancel(date_of(line.span), line.id)
  send_expecting(client, call, @paper.cancel(line, sender.map(it => Int(it))))
}

fn Shops.move_over(edit self, line: Line) {
  @move(line, line.machine / 2 * 2 + 1 - line.machine % 2, none)
}

fn Shops.move(edit self, line: Line, machine: Int, sender: Three?) {
  (day, student) = (date_of(line.span), copy @clients[line.student])
  offered = @admin.send(Server.moves.offer(day, line.id))?.destinations else []
  expect offered.map(it => it.name.to_int() else never) == @paper.destinations(line)

  client = copy if sender is some(number) { @clients[number] } else { @admin }
  call = Server.moves.move(day, line.id, @machine_ids[machine])
  if not @paper.may_move(line, machine, sender.map(it => Int(it))) {
    return send_expecting(client, call, false)
  }

  id = client.send(call)
  giving = student.send(Server.notices.mine()).filter(it => {
    it.headline is :moved | :has_place and span_of(it.day, it.period).has(line.span.to - 1)
  })

  // No notice still gives them the old machine, and one new one gives them the new.
  expect giving.filter(it => it.machine == "{line.machine}").is_empty()
  moved = giving.filter(it => not @paper.people[line.student].notices.has(it.id))
  expect moved.map(it => copy it.machine) == ["{machine}"]
  @paper.move(line, machine, id, moved[0].id)
}

fn Shops.join(edit self, student: Int, machine: Int, is_any: Bool, span: Span) {
  kind = machine / 2
  wanted: Wanted = if is_any { :any_of(Kind.all[kind]) } else { :machine(@machine_ids[machine]) }
  call = Server.requests.join(date_of(span), wanted, period_of(span))
  var wish = Wish { id: "", student, machines: [machine], span }
  if is_any { wish.machines = [2 * kind, 2 * kind + 1] }
  if not @paper.may_wait(wish) { return send_expecting(@clients[student], call, false) }
  wish.id = @clients[student].send(call).id
  if @paper.place_for(wish) is some(line) { @paper.reserve(line) } else { @paper.wishes.push(wish) }
}

// The second part of a booking that was cut in two is the student's first that isn't over.
fn Shops.name_new_line(edit self, student: Int) {
  position = @paper.lines.find_where(line => line.id.is_empty()) else return
  upcoming = @admin.send(Server.students.progress(@student_ids[student])).upcoming
  @paper.lines[position].id = upcoming[0].id
}

fn Shops.set_status(self, machine: Int, status: Status, is_accepted: Bool, before: PaperShop) {
  change = @admin.send(Server.machines.status_change(@machine_ids[machine], status))
  send_expecting(@admin, Server.machines.set_status(Seen.of(change)), is_accepted)
  if is_accepted { @expect_warned(change.lost, before) }
}

fn Shops.find(self, shift: Watch) -> ListedShift {
  boards = @admin.send(Server.timetable.of_day(date_of(shift.span))).boards
  copy (boards.first_where(it => it.listed.shift.hours == period_of(shift.span)) else never).listed
}

// The supervisor was shown just the bookings that their decision then cost.
fn Shops.expect_warned(self, shown: [ShownBooking], before: PaperShop) {
  lost = before.lines.filter(was => was.span.times().any(time => {
    not @paper.lines.any(it => it.student == was.student and it.span.has(time))
  }))

  expect shown.map(it => copy it.id).sorted() == lost.map(it => copy it.id).sorted()
}

// They were told too if the booking that's under way would go on at more points.
fn Shops.expect_warned_of_rating(self, change: RatingChange, before: PaperShop) {
  var lost = copy change.lost
  if change.under_way is some(UnderWay { booking, outcome: :ended }) { lost.push(booking) }
  @expect_warned(lost, before)
  is_dearer = @paper.load(@paper.now) > before.load(before.now)
  expect (change.under_way?.outcome is some(:repriced)) == is_dearer
}
