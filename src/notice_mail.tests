import server/scenarios {
  Behavior, Checkpoint, PeerResponse, TestClient, checkpoint, set_peer, set_peer_behavior, wait,
}
import ./account { signed_in }
import ./bookings
import ./main { play }
import ./test_shop {
  Class, Shop, canceling, dismiss_first, full_shop, headlines_to, hours, mails_to, march, open_shop,
  please_cancel, post_shift, reasons_given, restart, subjects_to,
}

with scenarios

test "after an outage, a place that was given back is the last that its student hears" {
  play(() => {
    (shop, Class { ann, cy, .. }) = full_shop()
    since = checkpoint()
    set_peer("smtp", :down)
    shop.supervisor.send(canceling(ann))
    _ = cy.send(shop.reserve("Lathe 1", hours(9, 11)))
    _ = ann.send(shop.wait_for("Lathe 1", hours(9, 11)))
    wait(each(5m, 2h))
    if each(false, true) { restart() }
    is_dismissed = each(false, true)
    if is_dismissed { dismiss_first(ann) }

    set_peer("smtp", :ok)
    cy.send(canceling(cy))
    wait(15m)
    both: List<Text> = ["Canceled", "You have a place"]
    expect headlines_to("ann", since) == both[if is_dismissed { 1 } else { 0 }..]
  })
}

// ## What one mail says

test "a mail has a lost booking before an earlier request, and gives their one reason once" {
  play(() => {
    (shop, Class { cy, .. }) = full_shop()
    post_shift(shop.supervisor, march(5), hours(9, 13), 6)
    _ = cy.send(shop.reserve("Lathe 1", hours(9, 11), day: march(5)))
    _ = cy.send(shop.wait_for("Lathe 1", hours(9, 11)))
    since = checkpoint()
    shop.set_status("Lathe 1", :retired)
    wait(2m)
    expect subjects_to("cy", since) == ["Your shop bookings have changed"]
    expect mails_to("cy", since) == [
      [
        "Canceled: Lathe 1 on Fri, Mar 5, 9:00-11:00 am.",
        "Request closed: Lathe 1 on Tue, Mar 2, 9:00-11:00 am.",
        "The machine was taken out of service.",
      ],
    ]
    expect subjects_to("ann", since) == ["Your shop booking on Tue, Mar 2 was canceled"]
  })
}

// Cy waits for Lathe 1 for 10:00–11:00, and then for 9:00–10:00.
fn cy_waits_twice() -> (Shop, Class) {
  (shop, class) = full_shop()
  for during in [hours(10, 11), hours(9, 10)] {
    _ = class.cy.send(shop.wait_for("Lathe 1", during))
  }

  (shop, class)
}

test "two places come in one mail, earliest first" {
  play(() => {
    (_, Class { ann, .. }) = cy_waits_twice()
    since = checkpoint()
    ann.send(canceling(ann))
    wait(2m)
    expect subjects_to("cy", since) == ["You have 2 places in the shop"]
    expect mails_to("cy", since) == [
      [
        "You have a place: Lathe 1 on Tue, Mar 2, 9:00-10:00 am.",
        "You have a place: Lathe 1 on Tue, Mar 2, 10:00-11:00 am.",
        please_cancel,
      ],
    ]
  })
}

test "two requests that are closed together come in one mail" {
  play(() => {
    (shop, _) = cy_waits_twice()
    since = checkpoint()
    shop.set_status("Lathe 1", :retired)
    wait(2m)
    expect subjects_to("cy", since) == ["2 of your requests were closed"]
  })
}

// ## What holds a mail up

const deferred = PeerResponse.status(451)
const refused = PeerResponse.status(550)

fn answer_mail_to(name: Str, response: PeerResponse) {
  set_peer_behavior("smtp", Behavior { response, path: "{name}@example.com" }, optional: true)
}

// Makes a change that sends the student a mail with this number, and returns its notice's id.
fn tell(shop: Shop, student: TestClient, number: Int) -> Text {
  id = student.send(shop.reserve("Lathe 1", hours(9, 10)))
  shop.supervisor.send(Server.bookings.cancel(march(2), id, "{number}"))
  wait(2s)
  id
}

fn numbers_mailed(name: Str, since: Checkpoint) -> List<Int> {
  mails_to(name, since).map(lines => {
    lines[1].strip_prefix("Admin canceled it: ")?.to_int() else never
  })
}

fn ann_and_bo() -> (Shop, TestClient, TestClient) {
  shop = open_shop()
  (shop, shop.student("ann", :beginner), shop.student("bo", :beginner))
}

test "one student's mail never waits for another's" {
  play(() => {
    (shop, ann, bo) = ann_and_bo()
    since = checkpoint()
    answer_mail_to("ann", :status(each(421, 450, 451, 452)))
    for number in 0..12 {
      _ = tell(shop, ann, number)
      wait(1m)
      _ = tell(shop, bo, number)
      expect numbers_mailed("bo", since).size == number + 1
    }

    expect numbers_mailed("ann", since).is_empty()
  })
}

test "a mail that has been dismissed holds up no later one" {
  play(() => {
    (shop, ann, _) = ann_and_bo()
    since = checkpoint()
    answer_mail_to("ann", deferred)
    ann.send(Server.notices.dismiss(tell(shop, ann, 1)))
    set_peer("smtp", :ok)
    _ = tell(shop, ann, 2)
    expect numbers_mailed("ann", since) == [2]
  })
}

test "a mail that's refused for good holds up no later one, and never follows it" {
  play(() => {
    (shop, ann, _) = ann_and_bo()
    since = checkpoint()
    answer_mail_to("ann", each(refused, deferred))
    _ = tell(shop, ann, 1)
    answer_mail_to("ann", refused)
    _ = tell(shop, ann, 2)
    set_peer("smtp", :ok)
    _ = tell(shop, ann, 3)
    expect numbers_mailed("ann", since) == [3]
    wait(1h)
    expect numbers_mailed("ann", since) == [3]
  })
}

test "a mail is dropped after three days of its own, and its notice stays" {
  play(() => {
    (shop, ann, _) = ann_and_bo()
    since = checkpoint()
    if each(false, true) { set_peer("smtp", :down) } else { answer_mail_to("ann", deferred) }
    _ = tell(shop, ann, 1)
    wait(4h)
    _ = tell(shop, ann, 2)
    (outage, mailed) = each((66h, [1, 2][..]), (70h, [2][..]), (74h, [0][..0]))
    wait(outage)
    set_peer("smtp", :ok)
    wait(15m)
    expect numbers_mailed("ann", since) == mailed
    expect reasons_given(signed_in("ann")).size == 2
  })
}

// ## Whatever the relay does

type Who = ann | bo
type Minutes = Int where 0 <= it <= 30

type Trouble = nothing | relay_down | deferring(Who) | restarting | dismissing_oldest

// Each round has some trouble, then a change that mails one student, and then a wait.
data Round { trouble: Trouble, told: Who, minutes: Minutes }

type Rounds = List<Round> where 3 <= it.size <= 10

test "each student gets the mails that they haven't dismissed, once each and in order" (
  rounds: Rounds,
) {
  set_time_limit(120s)
  play(() => {
    (shop, ann, bo) = ann_and_bo()
    since = checkpoint()
    var due = List.filled(2, List<(Int, Text)>())  // each student's numbers and notices
    set_peer("smtp", :down)
    for number, Round { trouble, told, minutes } in rounds {
      student = if told is :ann { ann } else { bo }
      edit theirs = due[Int(told)]
      match trouble {
        :nothing => set_peer("smtp", :ok, optional: true)
        :relay_down => set_peer("smtp", :down, optional: true)
        :deferring(who) => answer_mail_to(who.name, deferred)
        :restarting => restart()
        :dismissing_oldest => {
          mailed = numbers_mailed(told.name, since)
          if theirs.find_where(it => not mailed.has(it.0)) is some(waiting) {
            student.send(Server.notices.dismiss(theirs.remove(waiting).1))
          }
        }
      }

      theirs.push((number, tell(shop, student, number)))
      wait(1m * minutes)
    }

    set_peer("smtp", :ok, optional: true)
    wait(15m)
    for who in Who.all {
      expect numbers_mailed(who.name, since) == due[Int(who)].map(it => it.0)
    }
  })
}

test "a crash while mail is catching up loses none, and at worst repeats the last" {
  set_time_limit(120s)
  play(() => {
    (shop, ann, _) = ann_and_bo()
    since = checkpoint()
    answer_mail_to("ann", deferred)
    for number in 1..=2 { _ = tell(shop, ann, number) }
    id = ann.send(shop.reserve("Lathe 1", hours(9, 10)))
    set_peer("smtp", :ok)
    same_call = shop.supervisor.with_header("idempotency-key", "third")
    third = Server.bookings.cancel(march(2), id, "3")
    simulate(() => {
      _ = same_call.post_call(third)
      wait(2s)
    })

    restart()
    same_call.send(third)
    wait(15m)
    mailed = numbers_mailed("ann", since)
    expect mailed == mailed.sorted() and [1, 2, 3].all(number => mailed.has(number))
  })
}
