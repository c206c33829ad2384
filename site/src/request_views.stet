// The waiting list, as a student sees their part of it and as a supervisor sees a shift's.
import locale
import extra/data_table
import ../../share/shop_time { place_text }
import ../../src/requests { ShownRequest }
import ./booking_views { CalendarLeaf }
import ./give_up_dialog { GiveUpDialog }

pub view OwnRequests(waiting: [ShownRequest], shows_days: Bool) {
  <ul class="list requests">
    for request in waiting {
      <li>
        if shows_days { <CalendarLeaf day={request.day}/> }
        <div>
          <strong>{request.machine}</strong>
          <small>
            if shows_days { "{locale.date(request.day, :weekday)}, " }
            {request.period.text()}
          </small>
          <small class="lack">{lack_text(request)}</small>
          <small class="older">{older_text(request.older)}</small>
        </div>
        <WithdrawButton request={request} is_supervisor={false}/>
      </li>
    }
  </ul>
}

fn lack_text(request: ShownRequest) -> Str {
  if not request.lacks_machine { return "Waiting for supervision" }
  if request.lacks_attention {
    "Waiting for a machine and supervision"
  } else {
    "Waiting for a machine"
  }
}

fn older_text(count: Int) -> Text {
  if count == 0 { return "No older request overlaps it" }
  "{count.with_noun("older request overlaps", "older requests overlap")} it"
}

// It can't be sorted, since its order is the order in which places are given.
pub view ShiftRequests(waiting: List<ShownRequest>) {
  live columns = [
    data_table.column("student", "Student", sortable: false),
    data_table.column("machine", "Machine", sortable: false),
    data_table.column("period", "Period", has_data: false),
    data_table.column("points", "Points", sortable: false),
    data_table.actions_column("Actions", width: 110),
  ]
  live table = data_table.table(waiting, request => request.id, @columns)

  <data_table.Table table={@table} label="Waiting list">
    view cell(request, field) {
      match field {
        "student" => <strong>{request.student}</strong>
        "period" => "{request.period.text()}"
        "actions" => <WithdrawButton key={request.id} request={request} is_supervisor={true}/>
        else => "{@table.cell_text(request, field)}"
      }
    }
  </data_table.Table>
  if @table.page_count > 1 { <data_table.Footer table={@table}/> }
}

view WithdrawButton(request: ShownRequest, is_supervisor: Bool) {
  live verb = if is_supervisor { "Remove" } else { "Withdraw" }
  live whose: Text = if is_supervisor { "{request.student}'s" } else { "your" }
  live what = place_text(request.machine, request.day, request.period)
  var is_asking = false

  <button class="small" aria-label="{@verb} {@whose} request: {@what}" on.click={@is_asking = true}>
    {@verb}
  </button>
  if @is_asking {
    <GiveUpDialog
      title="{@verb} {@whose} request?"
      subtitle={@what}
      submit="{@verb} the request"
      is_supervisor={is_supervisor}
      student={request.student}
      consequence="If you ask again later, you'll be at the end of the list."
      on.confirm={await Server.requests.withdraw(request.day, request.id, value)}
      on.close={@is_asking = false}
    />
  }
}
