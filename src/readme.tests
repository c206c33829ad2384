// Follows "Try it" in README.md, so change the two together.
import test_tabs { css, open_tab }
import server/scenarios
import ./account { join_by_form, sign_in_by_form }
import ./main { play }

test "a newcomer gets from an empty shop to a student who is refused an idle lathe"
    with scenarios, test_tabs {
  set_time_limit(120s)
  play(() => {
    tab = open_tab("/")
    for name in ["ann", "bo"] {
      join_by_form(tab, name)
      tab.click("Sign out")
    }

    sign_in_by_form(tab, "admin", "a-password")
    tab.click("Machines")
    for name in ["Lathe 1", "Lathe 2"] {
      tab.click("Add a machine")
      tab.type("Name", name)
      tab.click("Add")
    }

    tab.click("Shifts")
    tab.click("Post a shift")
    tab.type("Day", "2027-03-02")
    tab.type("Attention points", "4")
    tab.click("Post")
    tab.click("Students")
    for name in ["ann", "bo"] {
      tab.click("Rate {name} on the lathe")
      tab.click("Sign off")
    }

    tab.click("Sign out")
    sign_in_by_form(tab, "ann", "a-password")
    tab.click("Lathe 1 at 1:00 pm")
    tab.click("Reserve")
    expect tab.is_visible("You on Lathe 1, 1:00–3:00 pm")

    tab.click("Sign out")
    sign_in_by_form(tab, "bo", "a-password")
    tab.click("Lathe 2 at 1:00 pm")
    expect tab.texts(css(".verdicts p")) == [
      "Lathe 2 is free.",
      "There isn't enough supervision at 1:00 pm. You need 3 points, and the supervisor has 1 to spare.",
    ]
    expect tab.is_disabled("Reserve") and tab.is_visible("Wait for Lathe 2")
  })
}
