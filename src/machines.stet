// The shop's lathes and mills, which a supervisor lists.
import calls { Edit }
import fields
import unicode
import server/backend { Staff, Tx }
import ../share/skills { Kind }
import ./state { Caption, MachineName, State }

pub data Details { name: MachineName, model: Caption }

pub data Machine { key id: Text, details: Details, kind: Kind }

pub Machine is fields.Fields

// Returns the machines kind by kind, each in the order that they were added.
pub fn in_order(db: State) -> List<(Text, state.Machine)> {
  db.machines.all().to_list().sorted_by(((_, machine)) => Int(machine.kind))
}

pub fn find(db: State, id: Str) -> state.Machine {
  db.machines.get(id) else fail calls.not_found("The shop has no such machine.")
}

fn details_of(saved: state.Machine) -> Details { Details { name: saved.name, model: saved.model } }

fn shown(id: Str, saved: state.Machine) -> Machine {
  Machine { id, details: details_of(saved), kind: saved.kind }
}

export query list(_: Staff, db: State) -> List<Machine> {
  in_order(db).map(((id, saved)) => shown(id, saved))
}

export mutation add(_: Staff, edit db: State, edit tx: Tx, kind: Kind, details: Details) -> Text {
  id = tx.new_id()
  check_name_is_free(db, id, details.name)
  db.machines.insert(id, state.Machine { name: details.name, model: details.model, kind })
  id
}

export mutation update(_: Staff, edit db: State, id: Text, change: Edit<Details>) -> Details {
  saved = find(db, id)
  details = change.over(details_of(saved))
  check_name_is_free(db, id, details.name)
  db.machines.put(id, state.Machine { ..saved, name: details.name, model: details.model })
  details
}

// Students find their machine by its name, so no two may look alike.
fn check_name_is_free(db: State, id: Str, name: Str) {
  for other_id, other in db.machines.all().to_map() {
    if other_id != id and unicode.name_key(other.name) == unicode.name_key(name) {
      fail calls.invalid("There's already a machine called {other.name}.", field: "name")
    }
  }
}
