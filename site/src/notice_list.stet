// What a student has lost, been given or been moved to. Each stays above every screen until it's
// dismissed.
import icons { Icon }
import ../../share/headline { Headline }
import ../../share/shop_time { day_text }
import ../../src/notices { ShownNotice }

pub view NoticeList(unread: [ShownNotice]) {
  if unread.size > 1 {
    <div class="row dismiss-all">
      <button
        class="small end"
        on.click={await Server.notices.dismiss_all(unread.map(it => copy it.id))}
      >
        "Dismiss all {unread.size}"
      </button>
    </div>
  }
  for notice in unread {
    booking = "{notice.machine} on {day_text(notice.day)}, {notice.period.text()}"
    <div class={class_of(notice.headline)} role="status">
      <Icon name={icon_of(notice.headline)}/>
      <div class="row">
        <p><strong>"{notice.headline.label}: {booking}."</strong>" {notice.reason}"</p>
        <button
          class="small end"
          aria-label="Dismiss the notice about {booking}"
          on.click={await Server.notices.dismiss(notice.id)}
        >
          "Got it"
        </button>
      </div>
    </div>
  }
}

table class_of(headline: Headline) -> Literal {
  :has_place             => "alert success good-news"
  :moved or :moved_since => "alert moved"
  else                   => "alert warning lost-booking"
}

fn icon_of(headline: Headline) -> icons.Drawing {
  match headline {
    :has_place => icons.party_popper
    :moved | :moved_since => icons.arrow_right_left
    else => icons.calendar_x
  }
}
