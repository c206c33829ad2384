// The dialog in which a supervisor calls off a shift, or what's left of one.
import calls
import ../../share/shop_time { day_text }
import ../../src/shifts { Closing, ListedShift }
import ./booking_views { Losses }
import ./parts { DangerButtons, Field, TitledDialog }

pub view CancelShift(listed: ListedShift, on.close) {
  live closing = Server.shifts.closing(listed.day, listed.id)

  <TitledDialog
    title="Cancel this shift?"
    subtitle="{day_text(listed.day)}, {listed.shift.hours.text()}"
    on.close={on.close()}
  >
    if @closing is some(some(closing)) { <ClosingForm closing={closing} on.close={on.close()}/> }
  </TitledDialog>
}

view ClosingForm(closing: Closing, on.close) {
  live decision = calls.deciding_on(closing)

  <form
    on.submit={
      await Server.shifts.cancel(@decision.seen, form)
      await on.close()
    }
  >
    if closing.lost.is_empty() { <p>"Nobody will lose a booking."</p> }
    <Losses lost={closing.lost} shows_names={true}/>
    <Field label="Reason (optional)" name="reason" autofocus/>
    <DangerButtons submit="Cancel the shift" on.cancel={on.close()}/>
  </form>
}
