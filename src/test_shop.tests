// What the scenes set their shop up with. A scene starts on Monday, March 1, 2027, just after 9:00.
import time { Date }
import server/scenarios { TestClient }
import ../share/shop_time { Period }
import ./sheet { Points, Shift }
import ./shifts

pub fn march(day: Int) -> Date { Date { year: 2027, month: 3, day } }

// Takes whole hours on a 24-hour clock.
pub fn hours(from: Int, to: Int) -> Period { Period { from: 2 * from, to: 2 * to } }

pub fn post_shift(supervisor: TestClient, day: Date, during: Period, points: Points) {
  supervisor.send(Server.shifts.post(day, 1, Shift { hours: during, points }))
}
