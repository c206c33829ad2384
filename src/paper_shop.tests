// The shop as plain lists, for shop_model.tests to compare the server with. It's written from
// NOTES.md, and shares no code with the server. A time is a number of half hours since March 1
// began on the shop's clock. Each method that the shop may refuse returns whether it was accepted.

pub data Span { from: Int, to: Int }

pub fn Span.has(self, time: Int) -> Bool { @from <= time < @to }
pub fn Span.holds(self, other: Span) -> Bool { @from <= other.from and other.to <= @to }
pub fn Span.meets(self, other: Span) -> Bool { @times().any(time => other.has(time)) }
pub fn Span.times(self) -> List<Int> { List.filled_by(@to - @from, step => @from + step) }

// Machines 0 and 1 are lathes, and 2 and 3 are mills.
pub data Line { id: Text, student: Int, machine: Int, span: Span, points: Int }

// A request, which any of `machines` would meet.
pub data Wish { id: Text, student: Int, machines: List<Int>, span: Span }

// `points` has a figure for each half hour of the span. `latest` is the last figure that the
// supervisor gave, or none if they've canceled it.
pub data Watch { span: Span, points: List<Int>, latest: Int? }

pub fn Watch.new(span: Span, points: Int) -> Watch {
  Watch { span, points: span.times().map(_ => points), latest: points }
}

pub fn Watch.points_at(self, time: Int) -> Int { @points[time - @span.from] }

pub type Fate = held | moved | canceled

// What became of the machine that a notice gave a student. However its booking is cut or moved,
// it's their one that ends at `until`.
pub data Place { notice_id: Text, student: Int, until: Int, fate: Fate = :held }

// `points` goes by kind, and is 0 if they aren't rated. `notices` has their ids.
pub data Person {
  points: List<Int>,
  is_supervisor: Bool = false,
  is_disabled: Bool = false,
  notices: List<Text> = [],
}

pub data PaperShop {
  now: Int,
  wall: Int,  // what a clock in the shop's time zone shows
  people: List<Person>,
  shifts: List<Watch> = [],
  lines: List<Line> = [],
  places: List<Place> = [],
  wishes: List<Wish> = [],               // oldest first
  works_from: List<Int> = [0, 0, 0, 0],  // the first day on which each machine is in service
}

pub const never_back = 1000

pub fn PaperShop.load(self, time: Int) -> Int {
  @lines.filter(line => line.span.has(time)).sum(line => line.points)
}

// ## The clock

pub fn PaperShop.pass(edit self, half_hours: Int) {
  @wall += half_hours
  @now = max(@now, @wall)
}

pub fn PaperShop.move_zone(edit self, half_hours_east: Int) -> Bool {
  wall = @wall + half_hours_east
  passed = Span { from: @now, to: wall + 1 }
  if wall > @now and passed.times().any(time => @load(time) > 0) { return false }
  @wall = wall
  @now = if @lines.any(line => line.span.from <= @now) { max(@now, @wall) } else { @wall }
  @shifts = @shifts.filter_map(shift => shift.as_of(@now))
  true
}

// What's over stays as it was, and the rest has the latest figure.
fn Watch.as_of(self, now: Int) -> Watch? {
  points = @span.times().filter_map(time => if time < now { @points_at(time) } else { @latest })
  if points.is_empty() { return none }
  Watch { span: Span { ..@span, to: @span.from + points.size }, points, latest: @latest }
}

// ## Bookings

// Returns the booking that the student would get, with no id yet.
pub fn PaperShop.line_for(self, student: Int, machine: Int, span: Span) -> Line? {
  person = @people[student]
  line = Line { id: "", student, machine, span, points: person.points[machine / 2] }
  if person.is_supervisor or person.is_disabled { return none }
  if span.from < @now or span.from / 48 < @works_from[machine] { return none }
  if @fits(line) { line } else { none }
}

pub fn PaperShop.reserve(edit self, line: Line) {
  @lines.push(line)
  @wishes.retain(wish => wish.student != line.student or not wish.span.meets(line.span))
}

fn PaperShop.fits(self, wanted: Line) -> Bool {
  shift = @shifts.first_where(it => it.span.holds(wanted.span)) else return false
  for time in wanted.span.times() {
    if wanted.points == 0 or @load(time) + wanted.points > shift.points_at(time) { return false }
    for line in @lines.filter(it => it.span.has(time)) {
      if line.student == wanted.student or line.machine == wanted.machine { return false }
    }
  }

  true
}

// `sender` is none for the admin.
pub fn PaperShop.cancel(edit self, line: Line, sender: Int?) -> Bool {
  if line.span.to <= @now or not @may_act_for(sender, line.student) { return false }
  @end(line)
  @lose(line, is_told: sender != line.student)
  true
}

fn PaperShop.may_act_for(self, sender: Int?, student: Int) -> Bool {
  number = sender else return true
  not @people[number].is_disabled and (number == student or @people[number].is_supervisor)
}

fn PaperShop.end(edit self, ended: Line) {
  @lines.retain(line => line.id != ended.id)
  if ended.span.from < @now {
    @lines.push(Line { ..ended, span: Span { ..ended.span, to: @now } })
  }
}

fn PaperShop.lose(edit self, lost: Line, is_told: Bool) {
  @mark_places(lost, :canceled)
  if is_told { @people[lost.student].notices.push(lost.id) }
}

fn PaperShop.mark_places(edit self, line: Line, fate: Fate) {
  for edit place in @places {
    if (place.student, place.until) == (line.student, line.span.to) and place.fate != :canceled {
      place.fate = fate
    }
  }
}

fn PaperShop.end_all(edit self, is_lost: fn(Line) -> Bool) {
  for line in copy @lines {
    if line.span.to <= @now or not is_lost(line) { continue }
    @end(line)
    @lose(line, is_told: true)
  }
}

// ## The waiting list

pub fn PaperShop.may_wait(self, wish: Wish) -> Bool {
  own = @wishes.filter(it => it.student == wish.student)
  @is_possible(wish)
    and @now < wish.span.from
    and not @lines.any(line => line.student == wish.student and line.span.meets(wish.span))
    and not own.any(it => it.span.meets(wish.span))
    and (own.size < 5 or @place_for(wish) is not none)
}

fn PaperShop.is_possible(self, wish: Wish) -> Bool {
  person = @people[wish.student]
  not person.is_supervisor
    and not person.is_disabled
    and @points_for(wish) > 0
    and @shifts.any(shift => shift.span.holds(wish.span))
    and (wish.machines.size > 1 or @works_from[wish.machines[0]] <= wish.span.from / 48)
}

pub fn PaperShop.points_for(self, wish: Wish) -> Int {
  @people[wish.student].points[wish.machines[0] / 2]
}

pub fn PaperShop.place_for(self, wish: Wish) -> Line? {
  places = wish.machines.filter_map(machine => @line_for(wish.student, machine, wish.span))
  Line { ..try places.first(), id: wish.id }
}

pub fn PaperShop.lacks_machine(self, wish: Wish) -> Bool {
  wish.machines.all(machine => {
    wish.span.from / 48 < @works_from[machine]
      or @lines.any(line => line.machine == machine and line.span.meets(wish.span))
  })
}

pub fn PaperShop.lacks_attention(self, wish: Wish) -> Bool {
  shift = @shifts.first_where(it => it.span.holds(wish.span)) else never
  wish.span.times().any(time => @load(time) + @points_for(wish) > shift.points_at(time))
}

pub fn PaperShop.withdraw(edit self, wish: Wish, sender: Int?) -> Bool {
  if not @may_act_for(sender, wish.student) { return false }
  @strike(wish, is_told: sender != wish.student)
  true
}

fn PaperShop.strike(edit self, wish: Wish, is_told: Bool) {
  @wishes.retain(it => it.id != wish.id)
  if is_told { @people[wish.student].notices.push("{wish.id}-request") }
}

// This follows every step. After each booking, it looks again from the oldest.
pub fn PaperShop.settle(edit self) {
  @wishes.retain(wish => @now < wish.span.from)
  for wish in copy @wishes {
    if not @is_possible(wish) { @strike(wish, is_told: true) }
  }

  loop {
    wish = copy (@wishes.first_where(it => @place_for(it) is not none) else return)
    @lines.push(@place_for(wish) else never)
    @places.push(Place {
      notice_id: "{wish.id}-request",
      student: wish.student,
      until: wish.span.to,
    })

    @strike(wish, is_told: true)
  }
}

// ## What a supervisor decides

// If a booking is cut in two, its second part has no id yet.
pub fn PaperShop.rate(edit self, student: Int, kind: Int, points: Int) -> Bool {
  if @people[student].is_supervisor or @people[student].points[kind] == points { return false }
  @people[student].points[kind] = points
  for line in copy @lines {
    if line.student != student or line.machine / 2 != kind or line.span.to <= @now { continue }
    if line.span.has(@now) and 0 < points <= line.points { continue }
    @end(line)
    rest = if line.span.from < @now {
      Line { ..line, id: "", span: Span { ..line.span, from: @now }, points }
    } else {
      Line { ..line, points }
    }

    if @fits(rest) { @lines.push(rest) } else { @lose(line, is_told: true) }
  }

  true
}

// The machines that a booking could be moved to.
pub fn PaperShop.destinations(self, line: Line) -> List<Int> {
  left = line.span.times().filter(time => time >= @now)
  [0, 1, 2, 3].filter(machine => {
    not left.is_empty()
      and machine != line.machine
      and machine / 2 == line.machine / 2
      and @works_from[machine] <= line.span.from / 48
      and not @lines.any(it => it.machine == machine and left.any(time => it.span.has(time)))
  })
}

pub fn PaperShop.may_move(self, line: Line, machine: Int, sender: Int?) -> Bool {
  is_allowed = if sender is some(number) {
    @people[number].is_supervisor and not @people[number].is_disabled
  } else {
    true
  }

  is_allowed and @destinations(line).has(machine)
}

// `rest_id` is only used if some of the booking is over.
pub fn PaperShop.move(edit self, line: Line, machine: Int, rest_id: Str, notice_id: Str) {
  @end(line)
  if line.span.from < @now {
    @lines.push(Line { ..line, id: rest_id, machine, span: Span { ..line.span, from: @now } })
  } else {
    @lines.push(Line { ..line, machine })
  }

  @mark_places(line, :moved)
  @places.push(Place { notice_id, student: line.student, until: line.span.to })
  @people[line.student].notices.push(notice_id)
}

pub fn PaperShop.take_out(edit self, machine: Int, back_on: Int) -> Bool {
  if back_on <= @now / 48 { return false }
  @works_from[machine] = back_on
  @end_all(line => line.machine == machine and line.span.from / 48 < back_on)
  true
}

pub fn PaperShop.set_disabled(edit self, student: Int, is_disabled: Bool) {
  @people[student].is_disabled = is_disabled
  if is_disabled { @end_all(line => line.student == student) }
}

pub fn PaperShop.post(edit self, shift: Watch, weeks: Int) -> Bool {
  spans = List.filled_by(weeks, week => Span {
    from: shift.span.from + 7 * 48 * week,
    to: shift.span.to + 7 * 48 * week,
  })

  if shift.span.to <= @now or spans.any(span => overlaps_any(span, @shifts)) { return false }
  for span in spans { @shifts.push(Watch { ..shift, span }) }
  true
}

fn overlaps_any(span: Span, shifts: [Watch]) -> Bool {
  span.times().any(time => shifts.any(shift => shift.span.has(time)))
}

pub fn PaperShop.change(edit self, was: Watch, shift: Watch) -> Bool {
  others = @shifts.filter(it => it != was)
  if min(was.span.to, shift.span.to) <= @now or overlaps_any(shift.span, others) { return false }
  if @lines.any(line => was.span.holds(line.span) and not shift.span.holds(line.span)) {
    return false
  }

  if shift.span.times().any(time => time >= @now and @load(time) > shift.points_at(time)) {
    return false
  }

  points = shift.span.times().map(time => {
    if time < @now and was.span.has(time) { was.points_at(time) } else { shift.points_at(time) }
  })

  @shifts[@shifts.find(was) else never] = Watch { ..shift, points }
  true
}

pub fn PaperShop.call_off(edit self, shift: Watch) -> Bool {
  if shift.span.to <= @now { return false }
  @end_all(line => shift.span.holds(line.span))
  @shifts.retain(it => it != shift)
  if Watch { ..shift, latest: none }.as_of(@now) is some(past) { @shifts.push(past) }
  true
}
