import test_tabs { css }
import server/scenarios { becomes_true, checkpoint, kill, last_as_reply, start }
import ./bookings
import ./main { play }
import ./people
import ./test_shop { hours, id_of, march, open_shop, reasons_given }

with scenarios

test "a student is told why a supervisor canceled their booking, until they dismiss it"
    with test_tabs {
  play(() => {
    shop = open_shop()
    ann = shop.student("ann", :beginner)
    _ = ann.send(shop.reserve("Mill 1", hours(9, 10)))
    office = shop.supervisor.open_tab("/")
    office.click("ann on Mill 1, 9:00–10:00 am")
    office.click("Cancel Mill 1 on Tue, Mar 2, 9:00–10:00 am")
    office.type("Reason (optional)", "A class needs it.")
    office.click("Cancel the booking")
    expect office.texts(css(".figure")) == List.filled(8, "0")

    tab = ann.open_tab("/ratings")
    expect tab.texts(css(".lost-booking p"))
      == ["Canceled: Mill 1 on Tue, Mar 2, 9:00–10:00 am. Admin canceled it: A class needs it."]
    tab.click("Dismiss the notice about Mill 1 on Tue, Mar 2, 9:00–10:00 am")
    expect tab.count(css(".lost-booking")) == 0
  })
}

test "only the student who lost a booking has a notice, or can dismiss it" {
  play(() => {
    shop = open_shop()
    (ann, bo) = (shop.student("ann", :beginner), shop.student("bo", :beginner))
    lost = ann.send(shop.reserve("Mill 1", hours(9, 10)))
    shop.supervisor.send(Server.bookings.cancel(march(2), lost))
    bo.send(Server.bookings.cancel(march(2), bo.send(shop.reserve("Mill 2", hours(9, 10)))))
    bo.send(Server.notices.dismiss(lost))
    expect reasons_given(ann) == ["Admin canceled it."] and reasons_given(bo).is_empty()
  })
}

test "disabling an account frees its bookings, and nobody else's" {
  play(() => {
    shop = open_shop()
    (ann, bo) = (shop.student("ann", :beginner), shop.student("bo", :practiced))
    _ = ann.send(shop.reserve("Mill 1", hours(9, 10)))
    _ = bo.send(shop.reserve("Mill 2", hours(9, 10)))
    shop.supervisor.send(Server.people.set_disabled(id_of(ann), true))
    expect shop.loads() == [1, 1, 0, 0, 0, 0, 0, 0]
  })
}

test "the notice is mailed to that student alone, even if the server is killed at once" {
  play(() => {
    shop = open_shop()
    (ann, _) = (shop.student("ann", :beginner), shop.student("bo", :beginner))
    (lost, since) = (ann.send(shop.reserve("Mill 1", hours(9, 10))), checkpoint())
    shop.supervisor.send(Server.bookings.cancel(march(2), lost, "A class needs it."))
    kill()
    start([])
    expect becomes_true(2m, () => not since.outgoing_calls("MAIL ann@example.com").is_empty())
    body = last_as_reply(since.outgoing_calls("MAIL ann@example.com")).body
    expect body.contains("Mill 1 on Tue, Mar 2, 9:00") and body.contains("A class needs it.")
    expect since.outgoing_calls("MAIL bo@example.com").is_empty()
  })
}
