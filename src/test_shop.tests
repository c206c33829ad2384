// What the scenes set their shop up with. A scene starts on Monday, March 1, 2027, just after 9:00.
import calls { Seen }
import time { Date }
import server/scenarios { TestClient }
import ../share/shop_time { Period }
import ../share/skills { Kind, Level, Points }
import ./ratings
import ./sheet { Shift }
import ./shifts
import ./students

pub fn march(day: Int) -> Date { Date { year: 2027, month: 3, day } }

// Takes whole hours on a 24-hour clock.
pub fn hours(from: Int, to: Int) -> Period { Period { from: 2 * from, to: 2 * to } }

pub fn post_shift(supervisor: TestClient, day: Date, during: Period, points: Points) {
  supervisor.send(Server.shifts.post(day, 1, Shift { hours: during, points }))
}

pub fn id_of(person: TestClient) -> Text { person.send(Server.students.my_progress()).id }

pub fn rate(supervisor: TestClient, student: TestClient, kind: Kind, level: Level) {
  change = supervisor.send(Server.ratings.preview(id_of(student), kind, level))
  supervisor.send(Server.ratings.sign_off(Seen.of(change), ""))
}

// Their ratings on the lathe and the mill.
pub fn levels_of(student: TestClient) -> List<Level> {
  student.send(Server.students.my_progress()).skills.map(skill => skill.level)
}
