// The dialog in which a supervisor takes a machine out of service, or puts it back.
import calls
import time { Date }
import ../../share/service { Status }
import ../../src/machines { Machine, StatusChange }
import ./booking_views { Losses }
import ./parts { Field, FormButtons, RadioCard, TitledDialog }

table Choice | label: Str       | meaning: Str {
  in_service | "In service"     | "Students can reserve it"
  down       | "Out of service" | "Stays on the sheet, but can't be reserved"
  retired    | "Retired"        | "Comes off the sheet"
}

pub view StatusDialog(machine: Machine, on.close) {
  var choice = if machine.status is :in_service { Choice.down } else { Choice.in_service }
  var back_on: Date? = none
  live status: Status = match @choice {
    :in_service => :in_service
    :down => :down(@back_on)
    :retired => :retired
  }

  live change = Server.machines.status_change(machine.id, @status)

  <TitledDialog title={machine.details.name} subtitle={machine.status.text()} on.close={on.close()}>
    <fieldset class="choices" aria-label="Status">
      for option in Choice.all {
        <RadioCard
          label={option.label}
          meaning={option.meaning}
          is_checked={option == @choice}
          on.choose={@choice = option}
        ></RadioCard>
      }
    </fieldset>
    if @choice is :down {
      <Field label="Back on (optional)" type="date" value={edit @back_on}/>
    }
    if @change is some(change) {
      <StatusForm key={change.to.text()} change={change} on.close={on.close()}/>
    }
  </TitledDialog>
}

// This starts over for each status, so that only someone else's change counts as a surprise.
view StatusForm(change: StatusChange, on.close) {
  live decision = calls.deciding_on(change)

  <form
    on.submit={
      await Server.machines.set_status(@decision.seen)
      await on.close()
    }
  >
    <Losses lost={change.lost} shows_names={true}/>
    <FormButtons submit="Save" is_disabled={change.to == change.from} on.cancel={on.close()}/>
  </form>
}
