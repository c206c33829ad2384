// A notice is mailed too, so that a student doesn't walk to the shop for a booking that's gone.
import error
import json { Json }
import smtp
import server/backend { Tx }
import server/jobs
import server/mail
import ../share/shop_time { day_text }
import ./mail_settings { Mailer }
import ./state { Notice, State, database }

// The bookings that one decision cost a student.
data Losses { student_id: Text, booking_ids: List<Text> }

Losses is Json {
  is_saved = true
  version = 2

  fn upgrade(take key: NoticeKey) -> Losses {
    Losses { student_id: key.student_id, booking_ids: [key.booking_id] }
  }
}

// An earlier release's job, which may still be waiting.
data NoticeKey { student_id: Text, booking_id: Text }

NoticeKey is Json

data NoticeMails {}

NoticeMails is jobs.Queue {
  name = "notice_mails"
  Value = Losses
}

// Adds one mail for each student whom a change has left notices. Its job is saved in that change,
// so a crash can't lose it.
pub fn add(before: State, after: State, edit tx: Tx) {
  var by_student = Map<Text, List<Text>>()
  _ = after.notices.all_changes(before.notices, ((student_id, id), _, notice) => {
    if notice is not none { by_student.get_or_insert(student_id, []).push(id) }
    true
  })

  for student_id, booking_ids in by_student {
    NoticeMails {}.add(edit tx, student_id, Losses { student_id, booking_ids })
  }
}

// Sends them until the server stops. `account_mail.send_links` logs what's wrong with the settings.
pub fn send_all() {
  mailer = mail_settings.mailer() catch _ { return }
  NoticeMails {}.run_calls(database, :one_peer, job => send(mailer, job.value))
}

// If this fails, it's called again later. A notice that has been dismissed by then needs no mail.
fn send(mailer: Mailer, losses: Losses) {
  db = database.state()
  notices = losses.booking_ids
    .filter_map(id => db.notices.get((losses.student_id, id)))
    .sorted_by(notice => (notice.day, notice.period.from))
  first = notices.first() else return
  student = database.members().get(losses.student_id) else return
  address = smtp.Address.parse_international(student.name)
    else fail jobs.give_up(error.other("the student's address can't be mailed"))
  message = smtp.Mail {
    sender: smtp.Mailbox { name: "", address: mailer.sender },
    to: [smtp.Mailbox { name: "", address }],
    subject: subject_of(notices),
    text: "{notices.map(line_for).join("\n")}\n\n{first.reason}\n",
  }

  with mail.Transport = mailer.relay { jobs.require_sent(mail.try_send("", message)) }
}

fn subject_of(notices: [Notice]) -> Text {
  [only] = notices else return "{notices.size} of your shop bookings were canceled"
  "Your shop booking on {day_text(only.day)} was canceled"
}

fn line_for(notice: Notice) -> Text {
  "Canceled: {notice.machine} on {day_text(notice.day)}, {notice.period.text()}."
}

test "a job that an earlier release left is still read" {
  expect json.decode_saved<Losses>(`{"student_id":"ann","booking_id":"b1"}`)
    == Losses { student_id: "ann", booking_ids: ["b1"] }
}
