// The dialog in which a student picks a period, and sees at once whether it would work.
import icons { Icon }
import widgets/toasts
import ../../share/shop_time { Period, day_text, length_text, time_text }
import ../../src/bookings
import ../../src/shifts { ListedShift }
import ../../src/timetable { Row }
import ./parts { FormButtons, TitledDialog }
import ./verdict { Verdict }

pub view ReserveDialog(listed: ListedShift, row: Row, start: Int, on.close) {
  var from: Int = start
  var to: Int = verdict.suggested_end(row, start)
  live hours = listed.shift.hours
  live period = Period { from: @from, to: max(@to, @from + 1) }
  live machine = verdict.on_machine(row, @period)
  live supervision = verdict.on_supervision(listed, row, @period)

  action reserve() {
    skip if running

    done = "{row.name} is yours on {day_text(listed.day)}, {@period.text()}."
    _ = await Server.bookings.reserve(listed.day, row.id, @period)
    toasts.show(done, kind: :success)
    await on.close()
  }

  <TitledDialog title="Reserve {row.name}" subtitle={day_text(listed.day)} on.close={on.close()}>
    <form data-never-store="" on.submit={reserve()}>
      <div class="pair">
        <label>
          "From"
          <select value={edit @from} on.change={@to = verdict.suggested_end(row, @from)}>
            for slot in @hours.from..@hours.to { <option value={slot}>{time_text(slot)}</option> }
          </select>
        </label>
        <label>
          "Until"
          <select value={edit @to} autofocus>
            for slot in @from + 1..@hours.to + 1 {
              <option value={slot}>"{time_text(slot)} ({length_text(slot - @from)})"</option>
            }
          </select>
        </label>
      </div>
      <div class="verdicts" role="status">
        <VerdictLine found={@machine}/>
        <VerdictLine found={@supervision}/>
      </div>
      <FormButtons
        submit="Reserve"
        is_disabled={not @machine.is_fine or not @supervision.is_fine}
        on.cancel={on.close()}
      />
    </form>
  </TitledDialog>
}

view VerdictLine(found: Verdict) {
  <p class={if found.is_fine { "alert success" } else { "alert warning" }}>
    <Icon name={if found.is_fine { icons.circle_check } else { icons.circle_x }}/>
    {found.text}
  </p>
}
