import test_tabs { css }
import server/scenarios { wait }
import ./account { joined, signed_in }
import ./main { play }
import ./test_shop { hours, march, open_shop, post_shift, reasons_given }

with scenarios

test "a supervisor lists machines, lathes first, and renames one" with test_tabs {
  play(() => {
    tab = signed_in("admin").open_tab("/machines")
    expect tab.is_visible("Add the shop's first lathe or mill.")
    for (name, kind) in [("Bridgeport", "Mill"), ("Hardinge", "Lathe")] {
      tab.click("Add a machine")
      tab.type("Name", name)
      tab.type("Kind", kind)
      tab.click("Add")
    }

    tab.click("Edit Bridgeport")
    tab.type("Name", " hardinge")
    tab.click("Save")
    expect tab.is_visible("There's already a machine called Hardinge.")
    tab.type("Name", "Mill 1")
    tab.click("Save")
    expect tab.texts(css("tbody strong")) == ["Hardinge", "Mill 1"]
  })
}

fn named(name: Str) -> Details { Details { name, model: "" } }

test "a name that only differs from another in its spaces is refused" {
  play(() => {
    shop = open_shop()
    for name in ["Lathe  1", "Lathe\t1", "Lathe\u{a0}1"] {
      taken = "There's already a machine called Lathe 1."
      expect shop.supervisor.send(Server.machines.add(:lathe, named(name))) fails e
        and e.message == taken
      expect shop.supervisor.send(shop.renaming("Lathe 2", named(name))) fails e
        and e.message == taken
    }

    for name in ["Lathe 11", "Lathe1"] {
      _ = shop.supervisor.send(Server.machines.add(:lathe, named(name)))
    }

    _ = shop.supervisor.send(shop.renaming("Lathe 1", named("LATHE 1")))
  })
}

test "either of a pair that's already saved can keep its name, or be given another" {
  var db = State {}
  for (id, name) in [("one", "Lathe 1"), ("two", "Lathe  1")] {
    db.machines.insert(id, state.Machine { name, model: "", kind: :lathe })
  }

  for id, machine in db.machines.all().to_map() {
    check_name_is_free(db, id, machine.name)
    check_name_is_free(db, id, "Lathe 2")
    expect check_name_is_free(db, id, "Lathe   1") fails _
  }
}

// What may come after a word, and whether a reader sees a gap there.
table Gap     | text: Str  | shows: Bool {
  space       | " "        | true
  tab         | "\t"       | true
  line_break  | "\n"       | true
  no_break    | "\u{a0}"   | true
  thin        | "\u{2009}" | true
  ideographic | "\u{3000}" | true
  zero_width  | "\u{200b}" | false
  soft_hyphen | "\u{ad}"   | false
}

type Gaps = List<Gap> where it.size <= 3

// A way to type "Saw 1" or "Saw1", for a new machine or as Mill 2's new name.
data Typing { before: Gaps, between: Gaps, after: Gaps, is_upper: Bool, is_renaming: Bool }

fn typed(gaps: Gaps) -> Text { gaps.map(it => it.text).join("") }

test "a name is refused just when another machine's reads the same" (typings: List<Typing>) {
  set_time_limit(120s)
  play(() => {
    shop = open_shop()
    var readings = Map<Text, Text>()  // by machine
    for number, Typing { before, between, after, is_upper, is_renaming } in typings {
      word = if is_upper { "SAW" } else { "Saw" }
      details = named("{typed(before)}{word}{typed(between)}1{typed(after)}")
      reading = if between.any(it => it.shows) { "saw 1" } else { "saw1" }
      machine: Text = if is_renaming { "Mill 2" } else { "{number}" }
      reply = if is_renaming {
        shop.supervisor.post_call(shop.renaming(machine, details))
      } else {
        shop.supervisor.post_call(Server.machines.add(:lathe, details))
      }

      if readings.any((other, it) => other != machine and it == reading) {
        expect reply.contains("There's already a machine called")
      } else {
        expect reply.status() == 200
        readings[machine] = reading
      }
    }
  })
}

test "a student can't add a machine" {
  play(() => {
    adding = Server.machines.add(:lathe, Details { name: "Mine", model: "" })
    expect joined("ann").send(adding) fails e and e.kind is :forbidden
  })
}

test "a machine that's down loses its bookings until the day it's back" with test_tabs {
  play(() => {
    shop = open_shop()
    post_shift(shop.supervisor, march(3), hours(9, 13), 6)
    ann = shop.student("ann", :practiced)
    _ = ann.send(shop.reserve("Mill 1", hours(9, 10)))
    _ = ann.send(shop.reserve("Mill 2", hours(10, 11)))
    _ = ann.send(shop.reserve("Mill 1", hours(9, 10), day: march(3)))
    office = shop.supervisor.open_tab("/machines")
    office.click("Change the status of Mill 1")
    expect office.count(css(".losses li")) == 2
    office.type("Back on (optional)", "2027-03-03")
    expect office.texts(css(".losses li")) == ["ann: Mill 1 on Tue, Mar 2, 9:00–10:00 am"]
    office.click("Save")

    expect reasons_given(ann) == ["The machine was taken out of service."]
    expect ann.send(shop.reserve("Mill 1", hours(12, 13))) fails e
      and e.message == "Mill 1 is out of service."
    _ = ann.send(shop.reserve("Mill 1", hours(12, 13), day: march(3)))
    office.click("Sheet")
    expect office.texts(css(".down")) == ["Out of service, back Wed, Mar 3"]
  })
}

test "a machine comes back by itself, on a day after today" {
  play(() => {
    shop = open_shop()
    expect shop.set_status("Mill 1", :down(march(1))) fails e
      and e.message == "Choose a day after today, or leave it blank."
    shop.set_status("Mill 1", :down(march(2)))
    expect shop.supervisor.send(Server.machines.list())[2].status == :down(march(2))
    wait(15h)
    expect shop.supervisor.send(Server.machines.list())[2].status == :in_service
  })
}

test "a retired machine stays only on the days when it was used" with test_tabs {
  play(() => {
    shop = open_shop()
    post_shift(shop.supervisor, march(3), hours(9, 13), 6)
    _ = shop.student("ann", :practiced).send(shop.reserve("Mill 1", hours(9, 12)))
    wait(25h)
    shop.set_status("Mill 1", :retired)
    tab = shop.supervisor.open_tab("/")
    expect tab.is_visible("ann on Mill 1, 9:00–10:00 am")
    tab.visit("/?day=2027-03-03")
    expect tab.texts(css(".machine strong")) == ["Lathe 1", "Lathe 2", "Mill 2"]
  })
}
