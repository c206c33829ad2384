import test_tabs { css }
import server/scenarios { TestClient, becomes_true, checkpoint, last_as_reply, set_peer, wait }
import ./bookings
import ./main { play }
import ./people
import ./test_shop {
  Shop, dismiss_first, hours, id_of, mails_to, march, open_shop, post_shift, rate, reasons_given,
  restart, restart_with_relay_back,
}

with scenarios

test "a student is told why a supervisor canceled their booking, until they dismiss it"
    with test_tabs {
  play(() => {
    shop = open_shop()
    ann = shop.student("ann", :beginner)
    _ = ann.send(shop.reserve("Mill 1", hours(9, 10)))
    office = shop.supervisor.open_tab("/")
    office.click("ann on Mill 1, 9:00–10:00 am")
    office.click("Cancel Mill 1 on Tue, Mar 2, 9:00–10:00 am")
    office.type("Reason (optional)", "A class needs it.")
    office.click("Cancel the booking")
    expect office.texts(css(".figure")) == List.filled(8, "0")

    tab = ann.open_tab("/ratings")
    expect tab.texts(css(".lost-booking p"))
      == ["Canceled: Mill 1 on Tue, Mar 2, 9:00–10:00 am. Admin canceled it: A class needs it."]
    tab.click("Dismiss the notice about Mill 1 on Tue, Mar 2, 9:00–10:00 am")
    expect tab.count(css(".lost-booking")) == 0
  })
}

test "only the student who lost a booking has a notice, or can dismiss it" {
  play(() => {
    shop = open_shop()
    (ann, bo) = (shop.student("ann", :beginner), shop.student("bo", :beginner))
    lost = ann.send(shop.reserve("Mill 1", hours(9, 10)))
    shop.supervisor.send(Server.bookings.cancel(march(2), lost))
    bo.send(Server.bookings.cancel(march(2), bo.send(shop.reserve("Mill 2", hours(9, 10)))))
    bo.send(Server.notices.dismiss(lost))
    bo.send(Server.notices.dismiss_all([lost]))
    expect reasons_given(ann) == ["Admin canceled it."] and reasons_given(bo).is_empty()
  })
}

test "disabling an account frees its bookings, and nobody else's" {
  play(() => {
    shop = open_shop()
    (ann, bo) = (shop.student("ann", :beginner), shop.student("bo", :practiced))
    _ = ann.send(shop.reserve("Mill 1", hours(9, 10)))
    _ = bo.send(shop.reserve("Mill 2", hours(9, 10)))
    shop.supervisor.send(Server.people.set_disabled(id_of(ann), true))
    expect shop.loads() == [1, 1, 0, 0, 0, 0, 0, 0]
  })
}

test "the notice is mailed to that student alone, even if the server is killed at once" {
  play(() => {
    shop = open_shop()
    (ann, _) = (shop.student("ann", :beginner), shop.student("bo", :beginner))
    (lost, since) = (ann.send(shop.reserve("Mill 1", hours(9, 10))), checkpoint())
    shop.supervisor.send(Server.bookings.cancel(march(2), lost, "A class needs it."))
    restart()
    expect becomes_true(2m, () => not since.outgoing_calls("MAIL ann@example.com").is_empty())
    body = last_as_reply(since.outgoing_calls("MAIL ann@example.com")).body
    expect body.contains("Mill 1 on Tue, Mar 2, 9:00") and body.contains("A class needs it.")
    expect since.outgoing_calls("MAIL bo@example.com").is_empty()
  })
}

// ## Several at once

// Ann has Lathe 1 on each of the next five Tuesdays, which she booked out of order. Bo has it next
// Wednesday.
fn five_tuesdays() -> (Shop, TestClient, TestClient) {
  shop = open_shop()
  for day in [3, 9, 16, 23, 30] { post_shift(shop.supervisor, march(day), hours(9, 13), 6) }
  (ann, bo) = (shop.student("ann", :beginner), shop.student("bo", :beginner))
  for day in [16, 2, 30, 9, 23] {
    _ = ann.send(shop.reserve("Lathe 1", hours(9, 10), day: march(day)))
  }

  _ = bo.send(shop.reserve("Lathe 1", hours(10, 11), day: march(3)))
  (shop, ann, bo)
}

fn retire_lathe(shop: Shop) { shop.set_status("Lathe 1", :retired) }

const anns_five: List<Text> =
  [2, 9, 16, 23, 30].map(day => "Canceled: Lathe 1 on Tue, Mar {day}, 9:00-10:00 am.")

const lathe_is_out = "The machine was taken out of service."

test "one decision sends each student one mail, with their lost bookings in order" {
  play(() => {
    (shop, _, _) = five_tuesdays()
    since = checkpoint()
    retire_lathe(shop)
    wait(2m)
    expect mails_to("ann", since) == [anns_five + [lathe_is_out]]
    expect mails_to("bo", since)
      == [["Canceled: Lathe 1 on Wed, Mar 3, 10:00-11:00 am.", lathe_is_out]]
  })
}

test "a sign-off's one mail has the booking that was under way, and then the later ones" {
  play(() => {
    (shop, ann, _) = five_tuesdays()
    wait(24h + 40m)
    since = checkpoint()
    rate(shop.supervisor, ann, :lathe, :unrated)
    wait(2m)
    expect mails_to("ann", since) == [anns_five + ["You're no longer rated on the lathe."]]
    expect mails_to("bo", since).is_empty()
  })
}

test "a mail that's waiting outlasts a restart, and leaves out only what has been dismissed" {
  play(() => {
    (shop, ann, _) = five_tuesdays()
    set_peer("smtp", :down)
    retire_lathe(shop)
    dismiss_first(ann)
    since = restart_with_relay_back()
    wait(5m)
    expect mails_to("ann", since) == [anns_five[1..] + [lathe_is_out]]
  })
}

test "a student dismisses all their notices in one click, and another's stays" with test_tabs {
  play(() => {
    (shop, ann, bo) = five_tuesdays()
    retire_lathe(shop)
    (anns, bos) = (ann.open_tab("/ratings"), bo.open_tab("/ratings"))
    expect anns.count(css(".lost-booking")) == 5 and bos.count(css(".dismiss-all")) == 0
    anns.click("Dismiss all 5")
    expect anns.count(css(".lost-booking")) == 0 and anns.count(css(".dismiss-all")) == 0
    expect reasons_given(ann).is_empty() and reasons_given(bo) == [lathe_is_out]
  })
}

test "a notice that came after the click isn't dismissed with the rest" with test_tabs {
  play(() => {
    (shop, ann, _) = five_tuesdays()
    later = ann.send(shop.reserve("Mill 1", hours(11, 12)))
    retire_lathe(shop)
    tab = ann.open_tab("/ratings")
    tab.set_network(:late_request(1500ms))
    tab.click("Dismiss all 5")
    shop.supervisor.send(Server.bookings.cancel(march(2), later))
    expect reasons_given(ann).size == 6
    wait(10s)
    expect reasons_given(ann) == ["Admin canceled it."] and tab.count(css(".lost-booking")) == 1
  })
}
