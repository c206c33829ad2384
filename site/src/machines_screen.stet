// The supervisor's list of lathes and mills.
import editing { Draft }
import icons { Icon }
import extra/data_table
import ../../share/service { Status }
import ../../share/skills { Kind }
import ../../src/machines { Details, Machine }
import ./layout { Shell }
import ./parts { Field, FormButtons, TitledDialog }
import ./status_dialog { StatusDialog }

view MachinesScreen() at "/machines" in Shell {
  live all = await Server.machines.list()
  live columns = [
    data_table.column("details.name", "Machine"),
    data_table.column("kind", "Kind"),
    data_table.column("details.model", "Model"),
    data_table.column("status", "Status", has_data: false),
    data_table.actions_column("Actions", width: 190),
  ]
  live table = data_table.table(@all, machine => machine.id, @columns, is_paged: false)
  var is_adding = false

  <title>"Machines"</title>
  <header>
    <hgroup><h1>"Machines"</h1><p>"Each one gets a row on the booking sheet."</p></hgroup>
    <button class="primary" on.click={@is_adding = true}>
      <Icon name={icons.plus}/>
      "Add a machine"
    </button>
  </header>
  <data_table.Table table={@table} label="Machines" empty="Add the shop's first lathe or mill.">
    view cell(machine, field) {
      match field {
        "details.name" => <strong>{machine.details.name}</strong>
        "kind" => "{machine.kind.label}"
        "status" => <span class="status {tone_of(machine.status)}">{machine.status.text()}</span>
        "actions" => <MachineActions machine={machine}/>
        else => "{machine.details.model}"
      }
    }
  </data_table.Table>
  if @is_adding { <AddMachine on.close={@is_adding = false}/> }
}

table tone_of(status: Status) -> Literal {
  :in_service => "success"
  :down(_)    => "warning"
  :retired    => "muted"
}

view MachineActions(machine: Machine) {
  live name = machine.details.name
  var is_editing = false
  var is_changing_status = false

  <div class="row actions">
    <button class="ghost small" aria-label="Edit {@name}" on.click={@is_editing = true}>
      "Edit"
    </button>
    <button
      class="ghost small"
      aria-label="Change the status of {@name}"
      on.click={@is_changing_status = true}
    >
      "Change status"
    </button>
  </div>
  if @is_changing_status {
    <StatusDialog machine={machine} on.close={@is_changing_status = false}/>
  }
  if @is_editing {
    <EditMachine machine={machine} on.close={@is_editing = false}/>
  }
}

view AddMachine(on.close) {
  var draft = Draft<Details>.blank()
  var kind = Kind.lathe

  <TitledDialog title="Add a machine" on.close={on.close()}>
    <form
      edits={edit @draft}
      key="new"
      on.submit={
        _ = await Server.machines.add(@kind, form)
        on.close()
      }
    >
      <MachineFields details={edit @draft}/>
      <label>
        "Kind"
        <select value={edit @kind}>
          for choice in Kind.all { <option value={choice.name}>{choice.label}</option> }
        </select>
      </label>
      <FormButtons submit="Add" on.cancel={on.close()}/>
    </form>
  </TitledDialog>
}

view EditMachine(machine: Machine, on.close) {
  var draft = Draft.of(machine.details)

  <TitledDialog title="Edit {machine.details.name}" on.close={on.close()}>
    <form
      edits={edit @draft}
      key={machine.id}
      on.submit={
        await Server.machines.update(machine.id, form)
        on.close()
      }
    >
      <MachineFields details={edit @draft}/>
      <FormButtons submit="Save" on.cancel={on.close()}/>
    </form>
  </TitledDialog>
}

view MachineFields(edit details: Draft<Details>) {
  <Field label="Name" value={edit @details.name} placeholder="Lathe 1" required autofocus/>
  <Field label="Make and model" value={edit @details.model} placeholder="Hardinge HLV-H"/>
}
