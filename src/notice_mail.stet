// A notice is mailed too, so that a student doesn't walk to the shop for a booking that's gone, or
// miss one that they've been given.
import error
import json { Json }
import smtp
import server/backend { Tx }
import server/jobs
import server/mail
import server/rules
import ../share/shop_time { day_text, place_text }
import ./mail_settings { Mailer }
import ./notices { ShownNotice }
import ./state { State, database }

// The notices that one change left a student. A later letter's `id` sorts after an earlier one's.
// An earlier release's letters have none, and go by when they were added.
data Letter { student_id: Text, notice_ids: List<Text>, id: Text = "" }

Letter is Json {
  is_saved = true
  version = 2
  notice_ids as "booking_ids"

  fn upgrade(take key: NoticeKey) -> Letter {
    Letter { student_id: key.student_id, notice_ids: [key.booking_id] }
  }
}

// An earlier release's job, which may still be waiting.
data NoticeKey { student_id: Text, booking_id: Text }

NoticeKey is Json

data NoticeMails {}

NoticeMails is jobs.Queue {
  name = "notice_mails"
  Value = Letter
}

// Adds one mail for each student whom a change has left notices. Its job is saved in that change,
// so a crash can't lose it. A notice that's superseded has had its mail.
pub fn add(before: State, after: State, edit tx: Tx) {
  var by_student = Map<Text, List<Text>>()
  _ = after.notices.all_changes(before.notices, ((student_id, id), _, notice) => {
    if notice?.is_superseded == false { by_student.get_or_insert(student_id, []).push(id) }
    true
  })

  for student_id, notice_ids in by_student {
    letter = Letter { student_id, notice_ids, id: tx.new_id() }
    NoticeMails {}.add(edit tx, student_id, letter)
  }
}

// Sends them until the server stops. `account_mail.send_links` logs what's wrong with the settings.
pub fn send_all() {
  mailer = mail_settings.mailer() catch _ { return }
  options = jobs.Options { max_concurrent_per_owner: 1, give_up: :after(longest_wait) }
  NoticeMails {}.run_calls(database, :one_peer, job => send_in_order(mailer, job), options)
}

const longest_wait = 72h

// The queue tries a student's jobs one at a time, but in any order, so each first sends those that
// are older. If this fails, it's called again later.
fn send_in_order(mailer: Mailer, job: jobs.Job<Letter>) {
  for older in waiting_for(job.value.student_id) {
    if older.idempotency_key == job.idempotency_key { break }
    verdict = try_send(mailer, older.value)
    is_hopeless = verdict is :give_up(_, _) or Clock.now() - older.added_at >= longest_wait
    jobs.require_sent(verdict) catch failure {
      if not is_hopeless { fail failure }
      Log.line("jobs: gave up on {older.idempotency_key} in notice_mails: {failure}")
    }

    _ = database.change(rules.no_caller(), (_, tx) => NoticeMails {}.cancel(edit tx, older))
  }

  jobs.require_sent(try_send(mailer, job.value))
}

// Returns a student's jobs that haven't been given up, oldest first. A queue only shows the one
// that's due next, so this takes them all off a copy.
fn waiting_for(student_id: Str) -> List<jobs.Job<Letter>> {
  waiting = database.change(rules.no_caller(), (_, tx) => {
    var scratch = copy tx, found = List<jobs.Job<Letter>>()
    while NoticeMails {}.first_for(scratch, student_id) is some(next) {
      // allow(lost-edit): the jobs have to stay in the queue.
      NoticeMails {}.cancel(edit scratch, next)
      found.push(next)
    }

    found
  })

  waiting.sorted_by(it => (copy it.value.id, it.added_at))
}

// A notice that has been dismissed by now needs no mail.
fn try_send(mailer: Mailer, letter: Letter) -> error.Verdict<Text> {
  db = database.state()
  unread = letter.notice_ids
    .filter_map(id => notices.shown(db, id, try db.notices.get((letter.student_id, id))))
    .sorted_by(notice => (Int(notice.headline), notice.day, notice.period.from))
  if unread.is_empty() { return :done("") }
  student = database.members().get(letter.student_id) else return :done("")
  address = smtp.Address.parse_international(student.name)
    else return :give_up(error.other("the student's address can't be mailed"), none)
  message = smtp.Mail {
    sender: smtp.Mailbox { name: "", address: mailer.sender },
    to: [smtp.Mailbox { name: "", address }],
    subject: subject_of(unread),
    text: text_of(unread),
  }

  with mail.Transport = mailer.relay { mail.try_send("", message) }
}

fn subject_of(unread: [ShownNotice]) -> Text {
  if unread.any(it => it.headline != unread[0].headline) {
    return "Your shop bookings have changed"
  }

  (count, day) = (unread.size, day_text(unread[0].day))
  match (unread[0].headline, count) {
    (:canceled | :had_place, 1) => "Your shop booking on {day} was canceled"
    (:canceled | :had_place, _) => "{count} of your shop bookings were canceled"
    (:request_closed, 1) => "Your request for {day} was closed"
    (:request_closed, _) => "{count} of your requests were closed"
    (:moved | :moved_since, _) => "Your shop booking on {day} was moved to another machine"
    (:has_place, 1) => "You have a place in the shop on {day}"
    (:has_place, _) => "You have {count} places in the shop"
  }
}

// Each reason is given once, below the lines that it's about.
fn text_of(unread: [ShownNotice]) -> Text {
  var by_reason = Map<Text, Text>()
  for ShownNotice { headline, day, period, machine, reason, .. } in unread {
    line = "{headline.label}: {place_text(machine, day, period)}.\n"
    by_reason.get_or_insert(reason, "").add(line)
  }

  by_reason.map((reason, lines) => "{lines}\n{reason}\n").join("\n")
}

test "a job that an earlier release left is still read" {
  saved = each(
    `{"student_id":"ann","booking_id":"b1"}`,
    `{"stet_version":2,"student_id":"ann","booking_ids":["b1"]}`,
  )
  expect json.decode_saved<Letter>(saved) == Letter { student_id: "ann", notice_ids: ["b1"] }
}
