// What a student has lost or been given. Each stays above every screen until it's dismissed.
import icons { Icon }
import ../../share/shop_time { day_text }
import ../../src/notices { ShownNotice }

pub view NoticeList(unread: [ShownNotice]) {
  if unread.size > 1 {
    <div class="row dismiss-all">
      <button
        class="small end"
        on.click={await Server.notices.dismiss_all(unread.map(it => copy it.id))}
      >
        "Dismiss all {unread.size}"
      </button>
    </div>
  }
  for notice in unread {
    booking = "{notice.machine} on {day_text(notice.day)}, {notice.period.text()}"
    is_good = notice.headline is :has_place
    <div
      class={if is_good { "alert success good-news" } else { "alert warning lost-booking" }}
      role="status"
    >
      <Icon name={if is_good { icons.party_popper } else { icons.calendar_x }}/>
      <div class="row">
        <p><strong>"{notice.headline.label}: {booking}."</strong>" {notice.reason}"</p>
        <button
          class="small end"
          aria-label="Dismiss the notice about {booking}"
          on.click={await Server.notices.dismiss(notice.id)}
        >
          "Got it"
        </button>
      </div>
    </div>
  }
}
