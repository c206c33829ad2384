// The dialog in which a student picks a period, and sees at once whether it would work. If the
// shop is full then, they can wait for it.
import icons { Icon }
import time { Date }
import widgets/toasts
import ../../share/shop_time { Period, ShopTime, day_text, length_text, time_text }
import ../../src/bookings
import ../../src/requests { Wanted }
import ../../src/timetable { Board, Row }
import ./parts { FormButtons, TitledDialog }
import ./verdict { Verdict }

pub view ReserveDialog(board: Board, now: ShopTime, row: Row, start: Int, on.close) {
  var from: Int = start
  var to: Int = verdict.suggested_end(row, start)
  live day = board.listed.day
  live hours = board.listed.shift.hours
  live period = Period { from: @from, to: max(@to, @from + 1) }
  live machine = verdict.on_machine(row, @period)
  live supervision = verdict.on_supervision(board.listed, row, @period)
  live fits = @machine.is_fine and @supervision.is_fine

  action reserve() {
    skip if running

    done = yours(row.name, @day, @period)
    _ = await Server.bookings.reserve(@day, row.id, @period)
    toasts.show(done, kind: :success)
    await on.close()
  }

  <TitledDialog title="Reserve {row.name}" subtitle={day_text(@day)} on.close={on.close()}>
    <form data-never-store="" on.submit={reserve()}>
      <div class="row period">
        <label>
          "From"
          <select value={edit @from} on.change={@to = verdict.suggested_end(row, @from)}>
            for slot in @hours.from..@hours.to { <option value={slot}>{time_text(slot)}</option> }
          </select>
        </label>
        <label>
          "Until"
          <select value={edit @to} autofocus>
            for slot in @from + 1..@hours.to + 1 {
              <option value={slot}>"{time_text(slot)} ({length_text(slot - @from)})"</option>
            }
          </select>
        </label>
      </div>
      <div class="verdicts" role="status">
        <VerdictLine found={@machine}/>
        <VerdictLine found={@supervision}/>
        for request in board.waiting if @fits and request.period.overlaps(@period) {
          <p class="alert withdraws">
            <Icon name={icons.hourglass}/>
            "Reserving withdraws your request: {request.machine}, {request.period.text()}."
          </p>
        }
      </div>
      if verdict.on_waiting(board, now, row, @period) is some(waiting) {
        <WaitOffer found={waiting} day={@day} row={row} period={@period} on.close={on.close()}/>
      }
      <FormButtons submit="Reserve" is_disabled={not @fits} on.cancel={on.close()}/>
    </form>
  </TitledDialog>
}

fn yours(machine: Str, day: Date, period: Period) -> Text {
  "{machine} is yours on {day_text(day)}, {period.text()}."
}

view WaitOffer(found: Verdict, day: Date, row: Row, period: Period, on.close) {
  action join(wanted: Wanted) {
    skip if running

    asked = period
    joined = await Server.requests.join(day, wanted, asked)
    done: Text = if joined.reserved is some(machine) {
      yours(machine, day, asked)
    } else {
      "You're on the waiting list for {day_text(day)}, {asked.text()}."
    }

    toasts.show(done, kind: :success)
    await on.close()
  }

  <div class="wait-offer">
    <p>{found.text}</p>
    if found.is_fine {
      <div class="row">
        <button type="button" on.click={join(:machine(row.id))}>"Wait for {row.name}"</button>
        <button type="button" on.click={join(:any_of(row.kind))}>
          "Wait for any {row.kind.name}"
        </button>
      </div>
    }
  </div>
}

view VerdictLine(found: Verdict) {
  <p class={if found.is_fine { "alert success" } else { "alert warning" }}>
    <Icon name={if found.is_fine { icons.circle_check } else { icons.circle_x }}/>
    {found.text}
  </p>
}
