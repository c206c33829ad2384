// What the scenes set their shop up with. A scene starts on Monday, March 1, 2027, just after 9:00.
import calls { Edit, ExportCall, Seen }
import time { Date }
import server/scenarios { Checkpoint, TestClient, checkpoint, kill, set_peer, start }
import ../share/service { Status }
import ../share/shop_time { Period }
import ../share/skills { Kind, Level, Points }
import ./account { joined, signed_in }
import ./bookings { ShownBooking }
import ./card { Note }
import ./machines { Details }
import ./moves
import ./notices
import ./ratings
import ./requests { Joined, ShownRequest, Wanted }
import ./sheet { Shift }
import ./shifts { ListedShift }
import ./state { Caption }
import ./students

pub fn march(day: Int) -> Date { Date { year: 2027, month: 3, day } }

// Takes whole hours on a 24-hour clock.
pub fn hours(from: Int, to: Int) -> Period { Period { from: 2 * from, to: 2 * to } }

// Takes a time such as 10.5, for 10:30.
pub fn between(from: F64, to: F64) -> Period {
  Period { from: (2.0 * from).to_int() else never, to: (2.0 * to).to_int() else never }
}

// Kills the server, and starts it again.
pub fn restart() {
  kill()
  start([])
}

// The mail relay comes back while the server is down. This returns that moment.
pub fn restart_with_relay_back() -> Checkpoint {
  kill()
  since = checkpoint()
  set_peer("smtp", :ok)
  start([])
  since
}

pub fn post_shift(supervisor: TestClient, day: Date, during: Period, points: Points) {
  supervisor.send(Server.shifts.post(day, 1, Shift { hours: during, points }))
}

pub fn id_of(person: TestClient) -> Text { person.send(Server.students.my_progress()).id }

// The call that signs a student off, from a screen that shows how things stand now.
pub fn signing_off(
  supervisor: TestClient,
  student_id: Text,
  kind: Kind,
  level: Level,
  note: Note = "",
) -> ExportCall<()> {
  change = supervisor.send(Server.ratings.preview(student_id, kind, level)).change
  Server.ratings.sign_off(Seen.of(change), note)
}

pub fn rate(
  supervisor: TestClient,
  student: TestClient,
  kind: Kind,
  level: Level,
  note: Note = "",
) {
  supervisor.send(signing_off(supervisor, id_of(student), kind, level, note))
}

// Their ratings on the lathe and the mill.
pub fn levels_of(student: TestClient) -> List<Level> {
  student.send(Server.students.my_progress()).skills.map(skill => skill.level)
}

// The reason that each of their notices gives, whatever it's about.
pub fn reasons_given(student: TestClient) -> List<Text> {
  student.send(Server.notices.mine()).map(notice => notice.reason)
}

pub fn dismiss_first(student: TestClient) {
  student.send(Server.notices.dismiss(student.send(Server.notices.mine())[0].id))
}

// `machine_ids` goes by name.
pub data Shop { supervisor: TestClient, machine_ids: Map<Text, Text> }

// A shop with two lathes and two mills, and a shift tomorrow from 9:00 to 1:00.
pub fn open_shop(points: Points = 6) -> Shop {
  var shop = Shop { supervisor: signed_in("admin"), machine_ids: Map() }
  for kind in Kind.all {
    for number in 1..=2 {
      name = "{kind.label} {number}"
      adding = Server.machines.add(kind, Details { name, model: "" })
      shop.machine_ids[name] = shop.supervisor.send(adding)
    }
  }

  post_shift(shop.supervisor, march(2), hours(9, 13), points)
  shop
}

// Has someone join, and rates them the same on both kinds.
pub fn Shop.student(self, name: Str, level: Level) -> TestClient {
  student = joined(name)
  for kind in Kind.all { rate(@supervisor, student, kind, level) }
  student
}

pub fn Shop.reserve(self, machine: Str, during: Period, day: Date = march(2)) -> ExportCall<Text> {
  Server.bookings.reserve(day, @machine_ids[machine], during)
}

// `machine` is a name, or "any lathe" or "any mill".
pub fn Shop.wait_for(
  self,
  machine: Str,
  during: Period,
  day: Date = march(2),
) -> ExportCall<Joined> {
  wanted: Wanted = if machine.strip_prefix("any ") is some(kind) {
    :any_of(Kind.from_name(kind) else never)
  } else {
    :machine(@machine_ids[machine])
  }

  Server.requests.join(day, wanted, during)
}

pub fn requests_of(student: TestClient) -> List<ShownRequest> {
  student.send(Server.requests.mine())
}

pub fn Shop.next_shift(self) -> ListedShift {
  copy @supervisor.send(Server.shifts.schedule()).shifts[0]
}

// The attention that's booked in each half hour of the next shift.
pub fn Shop.loads(self) -> List<Int> { @next_shift().loads }

pub fn Shop.change_shift(self, during: Period, points: Points) {
  listed = @next_shift()
  change = Edit.of(listed.shift, Shift { hours: during, points })
  _ = @supervisor.send(Server.shifts.update(listed.day, listed.id, change))
}

// The call that cancels the first shift on this day that isn't over, as things stand now.
pub fn canceling_shift(supervisor: TestClient, day: Date, reason: Caption = "") -> ExportCall<()> {
  schedule = supervisor.send(Server.shifts.schedule())
  id = schedule.shifts.first_where(it => it.day == day)?.id else never
  closing = supervisor.send(Server.shifts.closing(day, id)) else never
  Server.shifts.cancel(Seen.of(closing), reason)
}

// Cancels the next shift.
pub fn Shop.cancel_shift(self, reason: Caption = "") {
  @supervisor.send(canceling_shift(@supervisor, @next_shift().day, reason))
}

// `machine` is the name that it had when the shop opened.
pub fn Shop.renaming(self, machine: Str, details: Details) -> ExportCall<Details> {
  id = @machine_ids[machine]
  saved = copy (@supervisor.send(Server.machines.list()).first_where(it => it.id == id) else never)
  Server.machines.update(id, Edit.of(saved.details, details))
}

// The call that changes a machine's status, as things stand now.
pub fn Shop.setting_status(self, machine: Str, status: Status) -> ExportCall<()> {
  change = @supervisor.send(Server.machines.status_change(@machine_ids[machine], status))
  Server.machines.set_status(Seen.of(change))
}

pub fn Shop.set_status(self, machine: Str, status: Status) {
  @supervisor.send(@setting_status(machine, status))
}

// On both kinds, Ann, Bo and Cy are beginners, Di is improving and Ed is practiced.
pub data Class { ann: TestClient, bo: TestClient, cy: TestClient, di: TestClient, ed: TestClient }

// Ann has Lathe 1 for 9:00–11:00, and Bo has Mill 1 for 9:00–12:00. The load is 6 6 6 6 3 3 0 0.
pub fn full_shop() -> (Shop, Class) {
  shop = open_shop()
  class = Class {
    ann: shop.student("ann", :beginner),
    bo: shop.student("bo", :beginner),
    cy: shop.student("cy", :beginner),
    di: shop.student("di", :improving),
    ed: shop.student("ed", :practiced),
  }

  _ = class.ann.send(shop.reserve("Lathe 1", hours(9, 11)))
  _ = class.bo.send(shop.reserve("Mill 1", hours(9, 12)))
  (shop, class)
}

// Their bookings that aren't over, as in "Lathe 1, 9:00–11:00 am, at 3".
pub fn bookings_of(student: TestClient) -> List<Text> {
  upcoming = student.send(Server.students.my_progress()).upcoming
  upcoming.map(it => "{it.machine}, {it.period.text()}, at {it.points}")
}

pub fn next_booking(student: TestClient) -> ShownBooking {
  copy student.send(Server.students.my_progress()).upcoming[0]
}

// The call that cancels their next booking.
pub fn canceling(student: TestClient) -> ExportCall<()> {
  next = next_booking(student)
  Server.bookings.cancel(next.day, next.id)
}

// The call that moves their next booking.
pub fn Shop.moving(
  self,
  student: TestClient,
  machine: Str,
  reason: Caption = "",
) -> ExportCall<Text> {
  next = next_booking(student)
  Server.moves.move(next.day, next.id, @machine_ids[machine], reason)
}

// The lines of each mail that they've been sent, with a plain dash in each period.
pub fn mails_to(name: Str, since: Checkpoint) -> List<List<Text>> {
  since.outgoing_calls("MAIL {name}@example.com").map(mail => {
    mail.body
      .replace("=E2=80=93", "-")
      .replace("–", "-")
      .lines()
      .map(line => Text(line.trim()))
      .filter(line => not line.is_empty())
  })
}

pub fn subjects_to(name: Str, since: Checkpoint) -> List<Text> {
  since.outgoing_calls("MAIL {name}@example.com").map(mail => mail.header("subject"))
}

// How each mail that they've been sent begins.
pub fn headlines_to(name: Str, since: Checkpoint) -> List<Text> {
  mails_to(name, since).map(lines => Text(lines[0].cut(':').0))
}

pub const please_cancel = "Please cancel it if you can't come."
pub const moved_subject = "Your shop booking on Tue, Mar 2 was moved to another machine"
