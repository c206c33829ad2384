import test_tabs { css }
import server/scenarios
import ./account { joined, signed_in }
import ./main { play }

with scenarios

test "a supervisor lists machines, lathes first, and renames one" with test_tabs {
  play(() => {
    tab = signed_in("admin").open_tab("/machines")
    expect tab.is_visible("Add the shop's first lathe or mill.")
    for (name, kind) in [("Bridgeport", "Mill"), ("Hardinge", "Lathe")] {
      tab.click("Add a machine")
      tab.type("Name", name)
      tab.type("Kind", kind)
      tab.click("Add")
    }

    tab.click("Edit Bridgeport")
    tab.type("Name", " hardinge")
    tab.click("Save")
    expect tab.is_visible("There's already a machine called Hardinge.")
    tab.type("Name", "Mill 1")
    tab.click("Save")
    expect tab.texts(css("tbody strong")) == ["Hardinge", "Mill 1"]
  })
}

test "a student can't add a machine" {
  play(() => {
    adding = Server.machines.add(:lathe, Details { name: "Mine", model: "" })
    expect joined("ann").send(adding) fails e and e.kind is :forbidden
  })
}
