// One shift on the sheet. The load and the machines share a row of half hours, so it's plain to see
// why an idle machine can't be had.
import ../../share/shop_time { Period, ShopTime, time_text }
import ../../share/skills { points_text }
import ../../src/shifts { ListedShift }
import ../../src/timetable { Board }
import ./machine_lane { MachineLane }
import ./request_views { OwnRequests, ShiftRequests }
import ./shift_forms { ShiftActions }

const least_cell_width = 38  // in pixels, as board.css has it

pub view ShiftBoard(board: Board, now: ShopTime, is_supervisor: Bool) {
  live shift = board.listed.shift
  live slots_over = now.slots_over(board.listed.day)
  live current_slot: Int? = if now.day == board.listed.day { now.slot } else { none }

  // On a phone, a shift that's under way opens near the present, and not at hours that are over.
  task skip_the_past {
    if @current_slot is some(slot) and @shift.hours.has(slot) {
      Window.scroll("shift-{@shift.hours.from}", (slot - @shift.hours.from) * least_cell_width, 0)
    }
  }

  <article class="card board">
    <header>
      <h2>{@shift.hours.text()}</h2>
      if not @shift.title.is_blank() { <span class="muted">{@shift.title}</span> }
      if board.is_over {
        <span class="badge">"Over"</span>
      } else if @current_slot is some(slot) and @shift.hours.has(slot) {
        <span class="badge success">"On now"</span>
      }
      if is_supervisor and not board.is_over { <ShiftActions listed={board.listed}/> }
    </header>
    <div class="scroller" id="shift-{@shift.hours.from}">
      <div class="lanes" style.--slots={@shift.hours.size()}>
        <TimeAxis hours={@shift.hours} current_slot={@current_slot}/>
        <LoadChart listed={board.listed} slots_over={@slots_over}/>
        for row in board.rows {
          <MachineLane board={board} now={now} row={row} is_supervisor={is_supervisor}/>
        }
      </div>
    </div>
    if board.rows.is_empty() { <p class="empty">"No machines are listed."</p> }
    if not board.waiting.is_empty() {
      <div class="waiting">
        if is_supervisor {
          <h3>"Waiting, oldest first"</h3>
          <ShiftRequests waiting={board.waiting}/>
        } else {
          <h3>"You're waiting for"</h3>
          <OwnRequests waiting={board.waiting} shows_days={false}/>
        }
      </div>
    }
  </article>
}

view TimeAxis(hours: Period, current_slot: Int?) {
  <div class="lane axis" aria-hidden="true">
    <div class="name"></div>
    for slot in hours.from..hours.to {
      <span class.hour={slot % 2 == 0} class.now={current_slot == slot}>
        if slot % 2 == 0 { "{time_text(slot).replace(":00", "")}" }
      </span>
    }
  </div>
}

// Each half hour is a column with a segment for each of its points. If those were changed partway,
// each column says what they are.
view LoadChart(listed: ListedShift, slots_over: Int) {
  live has_one_limit = listed.limits.min() == listed.limits.max()

  <div class="lane chart" role="group" aria-label="Attention">
    <div class="name">
      <strong>"Attention"</strong>
      <small>
        if @has_one_limit { "booked, of {points_text(listed.limits[0])}" } else { "points booked" }
      </small>
    </div>
    for index, load in listed.loads key index {
      (slot, points) = (listed.shift.hours.from + index, listed.limits[index])
      label = "{time_text(slot)}: {load} of {points_text(points)} booked"
      <div
        class="load"
        class.full={load == points}
        class.past={slot < slots_over}
        style.--points={points}
        role="img"
        aria-label={label}
        data-tip={label}
      >
        <span class="gauge" class.segmented-gauge={points <= 16}>
          <span style.height="{100 * load / points}%"></span>
        </span>
        <span class="figure">"{load}"</span>
        if not @has_one_limit { <span class="limit">"of {points}"</span> }
      </div>
    }
  </div>
}

pub view Legend(is_supervisor: Bool) {
  <ul class="legend">
    if is_supervisor {
      <li><span class="cell open"></span>"Free"</li>
      <li><span class="cell short"></span>"Free, but you have no attention left"</li>
      <li><span class="cell booked level-3"></span>"3 points"</li>
      <li><span class="cell booked level-2"></span>"2 points"</li>
      <li><span class="cell booked level-1"></span>"1 point"</li>
    } else {
      <li><span class="cell open"></span>"Free, with enough supervision for you"</li>
      <li><span class="cell short"></span>"Free, but not enough supervision"</li>
      <li><span class="cell taken"></span>"Taken"</li>
      <li><span class="cell booked own"></span>"Yours"</li>
      <li><span class="cell shut"></span>"Past, or not open to you"</li>
      <li>"Choose a half hour that's taken or short of supervision to wait for it."</li>
    }
  </ul>
}
