// One machine's row in a shift. A student reserves, or waits, by choosing a half hour in it.
import ../../share/shop_time { ShopTime, time_text }
import ../../src/bookings { ShownBooking }
import ../../src/timetable { Board, Cell, Row, Use }
import ./booking_views { BookingDialog }
import ./progress { Pips }
import ./reserve_dialog { ReserveDialog }

pub view MachineLane(board: Board, now: ShopTime, row: Row, is_supervisor: Bool) {
  var start: Int? = none
  live may_choose = not is_supervisor and not board.is_over

  <div class="lane machine {row.kind.name}" role="group" aria-label={row.name}>
    // The keyboard stops here and not at every half hour, since the dialog offers them all.
    if @may_choose {
      <button
        class="plain name"
        aria-label="Reserve {row.name}"
        on.click={@start = best_start(row)}
      >
        <MachineName row={row}/>
      </button>
    } else {
      <div class="name"><MachineName row={row}/></div>
    }
    for cell in row.cells key cell.period.from {
      match cell.use {
        :booked(booking) => <BookingCell
          key={booking.id}
          booking={booking}
          is_supervisor={is_supervisor}
        />
        :down(status) => <div class="cell down" style.grid-column="span {cell.period.size()}">
          <span>{status.text()}</span>
        </div>
        :taken => <TakenCell
          name={row.name}
          cell={cell}
          choose_from={if @may_choose { now.slots_over(board.listed.day) } else { cell.period.to }}
          on.choose={@start = value}
        />
        else => <IdleCell
          name={row.name}
          cell={cell}
          may_choose={@may_choose and cell.use != :over}
          on.choose={@start = cell.period.from}
        />
      }
    }
  </div>
  if @start is some(start) {
    <ReserveDialog board={board} now={now} row={row} start={start} on.close={@start = none}/>
  }
}

fn best_start(row: Row) -> Int? {
  (row.cells.first_where(cell => cell.use is :open) else try row.cells.last()).period.from
}

view MachineName(row: Row) {
  <strong>{row.name}</strong>
  <small>
    if row.model.is_blank() { "{row.kind.label}" } else { "{row.model}" }
  </small>
}

table class_of(use: Use) -> Literal {
  :open               => "open"
  :short_of_attention => "short"
  else                => "shut"
}

view IdleCell(name: Str, cell: Cell, may_choose: Bool, on.choose) {
  if may_choose {
    <button
      class="plain cell {class_of(cell.use)}"
      tabindex="-1"
      aria-label="{name} at {time_text(cell.period.from)}"
      on.click={on.choose()}
    ></button>
  } else {
    <div class="cell {class_of(cell.use)}"></div>
  }
}

// Each of its half hours from `choose_from` on has a button over it.
view TakenCell(name: Str, cell: Cell, choose_from: Int, on.choose: Int) {
  <div class="cell taken" style.grid-column="span {cell.period.size()}">
    <span class.sr-only={cell.period.size() < 2}>"Taken"</span>
    <small class.sr-only={cell.period.size() < 3}>{cell.period.text()}</small>
    for slot in max(choose_from, cell.period.from)..cell.period.to {
      <button
        class="plain"
        style.left="{100 * (slot - cell.period.from) / cell.period.size()}%"
        style.right="{100 * (cell.period.to - slot - 1) / cell.period.size()}%"
        tabindex="-1"
        aria-label="{name} at {time_text(slot)}"
        on.click={on.choose(slot)}
      ></button>
    }
  </div>
}

view BookingCell(booking: ShownBooking, is_supervisor: Bool) {
  live who: Text = if is_supervisor { booking.student } else { "You" }
  var is_open = false

  <button
    class="plain cell booked level-{booking.points}"
    class.own={not is_supervisor}
    style.grid-column="span {booking.period.size()}"
    aria-label="{@who} on {booking.machine}, {booking.period.text()}"
    data-tip={if booking.period.size() < 3 { "{@who}, {booking.period.text()}" }}
    on.click={@is_open = true}
  >
    <span>{@who}</span>
    <small>
      <Pips count={booking.points}/>
      if booking.period.size() >= 3 { " {booking.period.text()}" }
    </small>
  </button>
  if @is_open {
    <BookingDialog booking={booking} is_supervisor={is_supervisor} on.close={@is_open = false}/>
  }
}
