// The bookings that a student has lost. They stay above every screen until they're dismissed.
import icons { Icon }
import ../../share/shop_time { day_text }
import ../../src/notices { ShownNotice }

pub view NoticeList(unread: [ShownNotice]) {
  if unread.size > 1 {
    <div class="row dismiss-all">
      <button
        class="small end"
        on.click={await Server.notices.dismiss_all(unread.map(it => copy it.id))}
      >
        "Dismiss all {unread.size}"
      </button>
    </div>
  }
  for notice in unread {
    booking = "{notice.machine} on {day_text(notice.day)}, {notice.period.text()}"
    <div class="alert warning lost-booking" role="status">
      <Icon name={icons.calendar_x}/>
      <div class="row">
        <p><strong>"Canceled: {booking}."</strong>" {notice.reason}"</p>
        <button
          class="small end"
          aria-label="Dismiss the notice about {booking}"
          on.click={await Server.notices.dismiss(notice.id)}
        >
          "Got it"
        </button>
      </div>
    </div>
  }
}
