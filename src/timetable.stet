// A day's sheet as one person sees it: what each machine is doing in each half hour of each shift.
import time { Date }
import server/backend { Now, User }
import ../share/service { Status }
import ../share/shop_time { Period, ShopTime }
import ../share/skills { Kind, Level, Points }
import ./access
import ./bookings { ShownBooking }
import ./machines
import ./requests { ShownRequest }
import ./sheet { Booking, Sheet }
import ./shifts { ListedShift }
import ./shop_clock
import ./state { Entry, State }

pub type Use =
  | open
  | short_of_attention  // The machine is free, but the supervisor isn't.
  | busy_elsewhere
  | not_rated
  | over
  | down(Status)
  | taken  // by someone whom the viewer may not know
  | booked(ShownBooking)

// A booking or an outage is one cell however long it is, and any other cell is a half hour.
pub data Cell { period: Period, use: Use }

// `points` is what the viewer would take on this machine, if they may reserve it.
pub data Row {
  key id: Text,
  name: Text,
  model: Text,
  kind: Kind,
  points: Points?,
  cells: List<Cell>,
}

// `waiting` has the shift's requests that the viewer may see, oldest first.
pub data Board { listed: ListedShift, is_over: Bool, rows: List<Row>, waiting: List<ShownRequest> }

// `percent_booked` is the share of the day's attention.
pub data DaySummary {
  key day: Date,
  hours: List<Period>,
  percent_booked: Int,
  has_own_booking: Bool,
}

pub data Rating { key kind: Kind, level: Level }

pub data Timetable {
  now: ShopTime,
  time_zone: Text,
  is_clock_waiting: Bool,
  day: Date,
  week: List<DaySummary>,
  boards: List<Board>,
  has_machines: Bool,
  is_supervisor: Bool,
  ratings: List<Rating>,
}

// With no day, this gives the next one on which the shop is open.
export query of_day(user: User, db: State, moment: Now, day: Date?) -> Timetable {
  now = db.shop_time(moment)
  shown_day = day else next_open_day(db, now)
  viewer = Viewer { user, now, day: shown_day, sheet: db.sheet(shown_day) }
  card = access.card(db, user, user.id)
  monday = shown_day.monday()
  Timetable {
    now,
    time_zone: db.time_zone,
    is_clock_waiting: shop_clock.is_waiting(moment, db.time_zone, now),
    day: shown_day,
    week: monday.through(monday.plus_days(6) else shown_day).map(it => summary(db, user, it)),
    boards: shifts.listed(shown_day, viewer.sheet).map(listed => viewer.board(db, listed)),
    has_machines: db.machines.size() > 0,
    is_supervisor: access.is_supervisor(user),
    ratings: Kind.all.map(kind => Rating { kind, level: card.level(kind) }),
  }
}

// For a page that may be holding its sheet at a day. It costs nothing while there's none.
export query of_held_day(user: User, db: State, moment: Now, day: Date?) -> Timetable? {
  of_day(user, db, moment, try day)
}

fn next_open_day(db: State, now: ShopTime) -> Date {
  for row in db.sheets.all().from(now.day) {
    day = row.key()
    if row.value().shifts.any((_, shift) => not now.is_after(day, shift.hours)) { return day }
  }

  now.day
}

fn summary(db: State, user: User, day: Date) -> DaySummary {
  Sheet { shifts: posted, bookings: booked } = db.sheet(day)
  offered =
    posted.values().sum(shift => shift.hours.slots().sum(slot => Int(shift.points_at(slot))))
  used = booked.values().sum(booking => booking.points * booking.period.size())
  DaySummary {
    day,
    hours: posted.map((_, shift) => shift.hours).sorted_by(hours => hours.from),
    percent_booked: if offered == 0 { 0 } else { 100 * used / offered },
    has_own_booking: booked.any((_, booking) => booking.student_id == user.id),
  }
}

// Who is looking at which sheet, and when.
type Viewer { user: read User, now: ShopTime, day: Date, sheet: Sheet }

fn Viewer.board(self, db: State, listed: ListedShift) -> Board {
  hours = listed.shift.hours
  in_shop = machines.in_order(db).filter(((id, machine)) => {
    machine.status != :retired or @sheet.bookings.any((_, booking) => booking.machine_id == id)
  })

  rows = in_shop.map(((id, machine)) => @row(db, hours, id, machine))
  Board {
    listed,
    is_over: @now.is_after(@day, hours),
    rows,
    waiting: requests.shown_during(db, @user, @now, @day, hours),
  }
}

fn Viewer.row(self, db: State, hours: Period, id: Str, machine: state.Machine) -> Row {
  points = access.points_to_reserve(db, @user, machine.kind)
  var row = Row {
    id,
    name: machine.name,
    model: machine.model,
    kind: machine.kind,
    points,
    cells: [],
  }

  var slot: Int = hours.from
  while slot < hours.to {
    cell = @booked_cell(db, id, slot)
      else @idle_cell(row, machine.status, Period { from: slot, to: hours.to })
    slot = cell.period.to
    row.cells.push(cell)
  }

  row
}

fn Viewer.booked_cell(self, db: State, machine_id: Str, slot: Int) -> Cell? {
  for id, booking in @sheet.bookings {
    if booking.machine_id != machine_id or not booking.period.has(slot) { continue }
    shown = bookings.shown(db, @user, @now, Entry { day: @day, id, booking })
    return Cell { period: booking.period, use: shown.map(it => Use.booked(it)) else :taken }
  }

  none
}

// Returns the cell that `rest`, which is what's left of the shift, begins with.
fn Viewer.idle_cell(self, row: Row, status: Status, rest: Period) -> Cell {
  period = Period { from: rest.from, to: rest.from + 1 }
  if @now.is_after(@day, period) { return Cell { period, use: :over } }
  if not status.works_on(@day) { return Cell { period: rest, use: :down(status) } }
  Cell { period, use: @idle_use(row, period) }
}

// This asks the sheet just as reserving does. A supervisor is shown whether anyone at all would
// fit.
fn Viewer.idle_use(self, row: Row, period: Period) -> Use {
  if row.points is none and not access.is_supervisor(@user) { return :not_rated }
  points = row.points else 1
  wanted = Booking { student_id: @user.id, machine_id: row.id, kind: row.kind, period, points }
  match @sheet.obstacle(wanted) {
    none => :open
    some(:short_of_attention(_, _)) => :short_of_attention
    some(:student_busy(_)) => :busy_elsewhere
    some(:machine_taken(_) | :outside_shifts) => panic("this is an idle half hour of a shift")
  }
}
