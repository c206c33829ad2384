// Bookings in a list, and the dialog that opens from one on the sheet.
import locale
import widgets/dialog
import widgets/toasts
import ../../share/shop_time { day_text }
import ../../share/skills { points_text }
import ../../src/bookings { ShownBooking }
import ../../src/students
import ./parts { TitledDialog }
import ./progress { LevelBadge, Pips }
import ./sign_off { SignOffButton }

pub view BookingList(upcoming: [ShownBooking]) {
  <ul class="list bookings">
    for booking in upcoming {
      <li>
        <a class="calendar-leaf" href="/?day={booking.day}" aria-label={day_text(booking.day)}>
          <small>{locale.date(booking.day, :short_month)}</small>
          <strong>"{booking.day.day}"</strong>
        </a>
        <div>
          <strong>{booking.machine}</strong>
          <small>"{locale.date(booking.day, :weekday)}, {booking.period.text()}"</small>
        </div>
        if booking.stage is :under_way { <span class="badge success">"Under way"</span> }
        <span class="muted cost">
          <Pips count={booking.points}/>" {points_text(booking.points)}"
        </span>
        <CancelButton booking={booking}/>
      </li>
    }
  </ul>
}

view CancelButton(booking: ShownBooking) {
  live verb = if booking.stage is :under_way { "End" } else { "Cancel" }
  live name = "{booking.machine} on {day_text(booking.day)}, {booking.period.text()}"

  <button
    class="small"
    aria-label="{@verb} {@name}"
    on.click={
      if await dialog.confirm(
        "{@verb} this booking?",
        detail: "{@name}. The machine and its attention go back on the sheet.",
        accept: "{@verb} the booking",
        decline: "Keep it",
        is_destructive: true,
      ) {
        await Server.bookings.cancel(booking.day, booking.id)
        toasts.show("The time is free again.", kind: :success)
      }
    }
  >
    "{@verb} booking"
  </button>
}

pub view BookingDialog(booking: ShownBooking, is_supervisor: Bool, on.close) {
  <TitledDialog
    title={if is_supervisor { booking.student } else { "Your booking" }}
    subtitle="{booking.machine} on {day_text(booking.day)}, {booking.period.text()}"
    on.close={on.close()}
  >
    <p><Pips count={booking.points}/>" Takes {points_text(booking.points)} of attention"</p>
    if is_supervisor { <StudentSummary booking={booking}/> }
    <footer class="row">
      if booking.stage != :over { <CancelButton booking={booking}/> }
      <button class="small end" autofocus on.click={on.close()}>"Close"</button>
    </footer>
  </TitledDialog>
}

// A supervisor who has just watched someone work can sign them off from here.
view StudentSummary(booking: ShownBooking) {
  live progress = Server.students.progress(booking.student_id)

  student = @progress else return

  for skill in student.skills if skill.kind == booking.kind {
    <div class="row student-summary">
      <LevelBadge level={skill.level}/>
      <a href="/students/{student.id}">"Their record"</a>
      <span class="end"><SignOffButton student={student} skill={skill}/></span>
    </div>
  }
}
