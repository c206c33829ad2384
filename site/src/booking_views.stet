// Bookings in a list, and the dialog that opens from one on the sheet.
import locale
import time { Date }
import ../../share/shop_time { day_text, place_text }
import ../../share/skills { points_text }
import ../../src/bookings { ShownBooking }
import ../../src/students
import ./give_up_dialog { GiveUpDialog }
import ./move_dialog { MoveDialog }
import ./parts { TitledDialog }
import ./progress { LevelBadge, Pips }
import ./sign_off { SignOffButton }

pub view BookingList(upcoming: [ShownBooking], is_supervisor: Bool) {
  <ul class="list bookings">
    for booking in upcoming {
      <li>
        <CalendarLeaf day={booking.day}/>
        <div>
          <strong>{booking.machine}</strong>
          <small>"{locale.date(booking.day, :weekday)}, {booking.period.text()}"</small>
        </div>
        if booking.stage is :under_way { <span class="badge success">"Under way"</span> }
        <span class="cost muted wide-only">
          <Pips count={booking.points}/>" {points_text(booking.points)}"
        </span>
        <CancelButton booking={booking} is_supervisor={is_supervisor}/>
      </li>
    }
  </ul>
}

pub view CalendarLeaf(day: Date) {
  <a class="calendar-leaf" href="/?day={day}" aria-label={day_text(day)}>
    <small>{locale.date(day, :short_month)}</small>
    <strong>"{day.day}"</strong>
  </a>
}

view CancelButton(booking: ShownBooking, is_supervisor: Bool) {
  live verb = if booking.stage is :under_way { "End" } else { "Cancel" }
  var is_asking = false

  <button class="small" aria-label="{@verb} {describe(booking)}" on.click={@is_asking = true}>
    "{@verb} booking"
  </button>
  if @is_asking {
    <GiveUpDialog
      title="{@verb} this booking?"
      subtitle={describe(booking)}
      submit="{@verb} the booking"
      is_supervisor={is_supervisor}
      student={booking.student}
      consequence="The machine and the attention go back on the sheet for someone else."
      sample_reason="Didn't show up"
      on.confirm={await Server.bookings.cancel(booking.day, booking.id, value)}
      on.close={@is_asking = false}
    />
  }
}

view MoveButton(booking: ShownBooking, on.move) {
  var is_open = false

  <button class="small" aria-label="Move {describe(booking)}" on.click={@is_open = true}>
    "Move booking"
  </button>
  if @is_open {
    <MoveDialog booking={booking} on.move={on.move()} on.close={@is_open = false}/>
  }
}

pub fn describe(booking: ShownBooking) -> Text {
  place_text(booking.machine, booking.day, booking.period)
}

// Warns a supervisor of the bookings that their decision would cancel.
pub view Losses(lost: [ShownBooking], shows_names: Bool = false) {
  if lost.is_empty() { return }
  <div class="alert warning losses">
    <div>
      <strong>
        "{lost.size.with_noun("booking", "bookings")} will be canceled, with a notice:"
      </strong>
      <ul>
        for booking in lost {
          <li>
            if shows_names { "{booking.student}: " } {describe(booking)}
          </li>
        }
      </ul>
    </div>
  </div>
}

pub view BookingDialog(booking: ShownBooking, is_supervisor: Bool, on.close) {
  <TitledDialog
    title={if is_supervisor { booking.student } else { "Your booking" }}
    subtitle={describe(booking)}
    on.close={on.close()}
  >
    <p><Pips count={booking.points}/>" Takes {points_text(booking.points)} of attention"</p>
    if is_supervisor { <StudentSummary booking={booking}/> }
    <footer class="row">
      if booking.stage != :over {
        if is_supervisor { <MoveButton booking={booking} on.move={on.close()}/> }
        <CancelButton booking={booking} is_supervisor={is_supervisor}/>
      }
      <button class="small end" autofocus on.click={on.close()}>"Close"</button>
    </footer>
  </TitledDialog>
}

// A supervisor who has just watched someone work can sign them off from here.
view StudentSummary(booking: ShownBooking) {
  live progress = Server.students.progress(booking.student_id)

  student = @progress else return

  for skill in student.skills if skill.kind == booking.kind {
    <div class="row student-summary">
      <LevelBadge level={skill.level}/>
      <a href="/students/{student.id}">"Their record"</a>
      <span class="end"><SignOffButton student={student} skill={skill}/></span>
    </div>
  }
}
