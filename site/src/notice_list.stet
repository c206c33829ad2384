// What a student has lost, been given or been moved to. Each stays above every screen until it's
// dismissed.
import icons { Icon }
import ../../share/headline { Headline }
import ../../share/shop_time { place_text }
import ../../src/notices { ShownNotice }

pub view NoticeList(unread: [ShownNotice]) {
  if unread.size > 1 {
    <div class="row dismiss-all">
      <button
        class="small end"
        on.click={await Server.notices.dismiss_all(unread.map(it => copy it.id))}
      >
        "Dismiss all {unread.size}"
      </button>
    </div>
  }
  for notice in unread {
    place = place_text(notice.machine, notice.day, notice.period)
    <div class={class_of(notice.headline)} role="status">
      <Icon name={icon_of(notice.headline)}/>
      <div class="row">
        <p><strong>"{notice.headline.label}: {place}."</strong>" {notice.reason}"</p>
        <button
          class="small end"
          aria-label="Dismiss the notice about {place}"
          on.click={await Server.notices.dismiss(notice.id)}
        >
          "Got it"
        </button>
      </div>
    </div>
  }
}

table class_of(headline: Headline) -> Literal {
  :has_place             => "alert success good-news"
  :moved or :moved_since => "alert moved"
  else                   => "alert warning lost-booking"
}

fn icon_of(headline: Headline) -> icons.Drawing {
  match headline {
    :has_place => icons.party_popper
    :moved | :moved_since => icons.arrow_right_left
    else => icons.calendar_x
  }
}
