// The supervisor's list of the shifts to come, with the load through each.
import extra/data_table
import ../../share/shop_time { day_text }
import ../../src/shifts { ListedShift }
import ./layout { Shell }
import ./shift_forms { PostShiftButton, ShiftActions, TimeZoneWarning }

view ShiftsScreen() at "/shifts" in Shell {
  live schedule = await Server.shifts.schedule()
  live columns = [
    data_table.column("day", "Day"),
    data_table.column("hours", "Hours", has_data: false),
    data_table.column("shift.title", "Title"),
    data_table.column("booking_count", "Bookings"),
    data_table.column("load", "Attention at its peak", has_data: false),
    data_table.actions_column("Actions", width: 190),
  ]
  live table = data_table.table(@schedule.shifts, listed => listed.id, @columns)

  <title>"Shifts"</title>
  <header>
    <hgroup>
      <h1>"Shifts"</h1>
      <p>"When you're on, and how much you can watch. Times are in {@schedule.time_zone}."</p>
    </hgroup>
    <PostShiftButton day={@schedule.now.day}/>
  </header>
  <TimeZoneWarning shop_zone={@schedule.time_zone}/>
  <data_table.Table table={@table} label="Shifts" empty="No shifts are coming up.">
    view cell(listed, field) {
      match field {
        "day" => <a href="/?day={listed.day}"><strong>{day_text(listed.day)}</strong></a>
        "hours" => "{listed.shift.hours.text()}"
        "load" => <LoadSummary listed={listed}/>
        "actions" => <ShiftActions listed={listed}/>
        else => "{@table.cell_text(listed, field)}"
      }
    }
  </data_table.Table>
  <data_table.Footer table={@table}/>
}

// The peak is shown against the points of the last half hour that reaches it.
view LoadSummary(listed: ListedShift) {
  ListedShift { loads, limits, .. } = listed
  peak = loads.find_last_where(load => load == loads.max()) else return

  <span class="row">
    <span class="sparkline" aria-hidden="true">
      for index, load in loads key index {
        <span
          class.full={load == limits[index]}
          style.height="{100 * load / limits[index]}%"
        ></span>
      }
    </span>
    <span class="peak">"{loads[peak]} of {limits[peak]}"</span>
  </span>
}
