// Posting and changing a shift, and setting the clock that shifts go by.
import editing { Draft }
import icons { Icon }
import locale
import time { Date }
import widgets/dialog
import widgets/toasts
import ../../share/shop_time { Period, Slot, day_text, slots_a_day, time_text }
import ../../src/sheet { Shift }
import ../../src/shifts { ListedShift, Weeks }
import ./cancel_shift { CancelShift }
import ./parts { Field, FormButtons, TitledDialog }

pub view PostShiftButton(day: Date) {
  var is_open = false

  <button class="primary" on.click={@is_open = true}>
    <Icon name={icons.plus}/>"Post a shift"
  </button>
  if @is_open { <PostShift first_day={day} on.close={@is_open = false}/> }
}

view PostShift(first_day: Date, on.close) {
  var draft = Draft.of(Shift { hours: Period { from: 26, to: 34 }, points: 6 })

  action post(day: Date, weeks: Weeks, shift: Shift) {
    skip if running

    await Server.shifts.post(day, weeks, shift)
    toasts.show("Posted {weeks.with_noun("shift", "shifts")}.", kind: :success)
    await on.close()
  }

  <TitledDialog title="Post a shift" on.close={on.close()}>
    <form edits={edit @draft} key="new" on.submit={post(form)}>
      <div class="pair">
        <Field label="Day" name="day" type="date" value={first_day} required/>
        <Field label="Weeks in a row" name="weeks" type="number" value="1" min="1" required/>
      </div>
      <ShiftFields shift={edit @draft}/>
      <FormButtons submit="Post" on.cancel={on.close()}/>
    </form>
  </TitledDialog>
}

pub view ShiftActions(listed: ListedShift) {
  live name = "the shift on {day_text(listed.day)}, {listed.shift.hours.text()}"
  var is_editing = false
  var is_canceling = false

  <div class="row actions">
    <button class="ghost small" aria-label="Edit {@name}" on.click={@is_editing = true}>
      "Edit"
    </button>
    <button class="ghost small" aria-label="Cancel {@name}" on.click={@is_canceling = true}>
      "Cancel"
    </button>
  </div>
  if @is_canceling {
    <CancelShift listed={listed} on.close={@is_canceling = false}/>
  }
  if @is_editing {
    <EditShift listed={listed} on.close={@is_editing = false}/>
  }
}

view EditShift(listed: ListedShift, on.close) {
  var draft = Draft.of(listed.shift)

  <TitledDialog title="Edit the shift" subtitle={day_text(listed.day)} on.close={on.close()}>
    <form
      edits={edit @draft}
      key={listed.id}
      on.submit={
        await Server.shifts.update(listed.day, listed.id, form)
        on.close()
      }
    >
      <ShiftFields shift={edit @draft}/>
      <p class="muted">"Half hours that are over keep the points that they had."</p>
      <FormButtons submit="Save" on.cancel={on.close()}/>
    </form>
  </TitledDialog>
}

view ShiftFields(edit shift: Draft<Shift>) {
  <div class="pair">
    <TimeField label="Starts" slot={edit @shift.hours.from} first={0}/>
    <TimeField label="Ends" slot={edit @shift.hours.to} first={1}/>
  </div>
  <div>
    <Field label="Attention points" type="number" value={edit @shift.points} min="1" required/>
    <small class="muted">"Six points cover two beginners, or six practiced students."</small>
  </div>
  <Field label="Title (optional)" value={edit @shift.title} placeholder="Open shop"/>
}

view TimeField(label: Str, edit slot: Draft<Slot>, first: Int) {
  <div>
    <label>
      {label}
      <select value={edit @slot}>
        for choice in first..first + slots_a_day {
          <option value={choice}>{time_text(choice)}</option>
        }
      </select>
    </label>
  </div>
}

// The shop's clock decides which half hours are over, so it matters if it's in the wrong zone.
pub view TimeZoneWarning(shop_zone: Str) {
  if locale.zone_name() is some(here) and here != shop_zone {
    <div class="alert warning">
      <Icon name={icons.clock}/>
      <div class="row">
        <p>"The shop's clock is set to {shop_zone}, but this device is in {here}."</p>
        <button class="small" on.click={await move_shop_to(here)}>"The shop is in {here}"</button>
      </div>
    </div>
  }
}

fn move_shop_to(zone_name: Text) {
  is_sure = await dialog.confirm(
    "Set the shop's clock to {zone_name}?",
    detail: "Keep it if you're only away. Once a booking has begun, the clock can't be turned back.",
    accept: "Set the clock",
    decline: "Keep it",
  )
  if is_sure { await Server.shifts.set_time_zone(zone_name) }
}
