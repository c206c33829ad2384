// The dialog in which a supervisor moves a booking to another machine.
import widgets/toasts
import ../../share/shop_time { time_text }
import ../../src/bookings { ShownBooking }
import ../../src/moves { Offer }
import ../../src/state { Caption }
import ./booking_views { describe }
import ./parts { Field, FormButtons, RadioCard, TitledDialog }

pub view MoveDialog(booking: ShownBooking, on.move, on.close) {
  live offer = Server.moves.offer(booking.day, booking.id)

  <TitledDialog title="Move this booking" subtitle={describe(booking)} on.close={on.close()}>
    if @offer is some(some(offer)) {
      <MoveForm booking={booking} offer={offer} on.move={on.move()} on.close={on.close()}/>
    } else if @offer is some(none) {
      <p class="alert">"This booking is over, or has been canceled."</p>
    }
  </TitledDialog>
}

// If the chosen machine is taken meanwhile, no other is chosen in its place.
view MoveForm(booking: ShownBooking, offer: Offer, on.move, on.close) {
  var chosen_id: Text? = offer.destinations.first()?.id
  live chosen = offer.destinations.first_where(it => it.id == @chosen_id)

  fn move_to_chosen(reason: Caption) {
    machine = copy (@chosen else return)
    done = "{booking.student} now has {machine.name}."
    _ = await Server.moves.move(booking.day, booking.id, machine.id, reason)
    toasts.show(done, kind: :success)
    await on.move()
  }

  // allow(unchecked-edit): the form suggests the first machine, and holds nothing that's saved.
  <form data-never-store="" on.submit={await move_to_chosen(form)}>
    if offer.destinations.is_empty() {
      <p class="alert">
        "There's no machine to move to. No other {booking.kind.name} is in service and free for {offer.period.text()}."
      </p>
      <footer><button type="button" on.click={on.close()}>"Back"</button></footer>
    } else {
      <fieldset class="choices" aria-label="Move to">
        for machine in offer.destinations {
          <RadioCard
            label={machine.name}
            meaning={machine.model}
            is_checked={machine.id == @chosen_id}
            on.choose={@chosen_id = machine.id}
          ></RadioCard>
        }
      </fieldset>
      <Field label="Reason (optional)" name="reason"/>
      <p class="muted">
        if offer.period != booking.period {
          "The time before {time_text(offer.period.from)} is over, and stays on {booking.machine}. "
        }
        "{booking.student} will be told."
      </p>
      <FormButtons submit="Move the booking" is_disabled={@chosen is none} on.cancel={on.close()}/>
    }
  </form>
}
