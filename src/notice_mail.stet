// A notice is mailed too, so that a student doesn't walk to the shop for a booking that's gone.
import error
import json { Json }
import smtp
import server/backend { Tx }
import server/jobs
import server/mail
import ../share/shop_time { day_text }
import ./mail_settings { Mailer }
import ./state { Notice, database }

data NoticeKey { student_id: Text, booking_id: Text }

NoticeKey is Json { is_saved = true }

data NoticeMails {}

NoticeMails is jobs.Queue {
  name = "notice_mails"
  Value = NoticeKey
}

// The job is saved in the same change as the notice, so a crash can't lose it.
pub fn add(edit tx: Tx, student_id: Str, booking_id: Str) {
  NoticeMails {}.add(edit tx, student_id, NoticeKey { student_id, booking_id })
}

// Sends them until the server stops. `account_mail.send_links` logs what's wrong with the settings.
pub fn send_all() {
  mailer = mail_settings.mailer() catch _ { return }
  NoticeMails {}.run_calls(database, :one_peer, job => send(mailer, job.value))
}

// If this fails, it's called again later. Someone who has dismissed the notice by then needs no
// mail.
fn send(mailer: Mailer, key: NoticeKey) {
  notice = database.state().notices.get((key.student_id, key.booking_id)) else return
  student = database.members().get(key.student_id) else return
  address = smtp.Address.parse_international(student.name)
    else fail jobs.give_up(error.other("the student's address can't be mailed"))
  message = smtp.Mail {
    sender: smtp.Mailbox { name: "", address: mailer.sender },
    to: [smtp.Mailbox { name: "", address }],
    subject: "Your shop booking on {day_text(notice.day)} was canceled",
    text: text_of(notice),
  }

  with mail.Transport = mailer.relay { jobs.require_sent(mail.try_send("", message)) }
}

fn text_of(notice: Notice) -> Text {
  Notice { day, period, machine, reason } = notice
  "Canceled: {machine} on {day_text(day)}, {period.text()}.\n\n{reason}\n"
}
