// The days of a week, each with its shifts and how full they are.
import icons { Icon }
import locale
import time { Date }
import ../../src/timetable { DaySummary }

pub view WeekStrip(week: [DaySummary], shown: Date, today: Date) {
  <nav class="week" aria-label="Days">
    <WeekLink label="Previous week" day={shown.plus_days(-7)} icon={icons.chevron_left}/>
    for summary in week {
      <DayLink summary={summary} is_shown={summary.day == shown} today={today}/>
    }
    <WeekLink label="Next week" day={shown.plus_days(7)} icon={icons.chevron_right}/>
  </nav>
}

view WeekLink(label: Str, day: Date?, icon: icons.Drawing) {
  <a class="step" href={if day is some(target) { "/?day={target}" }} aria-label={label}>
    <Icon name={icon}/>
  </a>
}

view DayLink(summary: DaySummary, is_shown: Bool, today: Date) {
  live day = summary.day

  <a
    class="day"
    class.closed={summary.hours.is_empty() or @day < today}
    href="/?day={@day}"
    aria-current={if is_shown { "date" }}
  >
    <span class="date">
      <span>
        if @day == today { "Today" } else { "{locale.date(@day, :short_weekday)}" }
      </span>
      <strong>"{@day.day}"</strong>
      if summary.has_own_booking {
        <span class="own" role="img" aria-label="You have a booking"></span>
      }
    </span>
    <span class="hours">
      for hours in summary.hours key hours.from { <small>{hours.text()}</small> }
      if summary.hours.is_empty() { <small>"Closed"</small> }
    </span>
    if not summary.hours.is_empty() {
      label = "{summary.percent_booked}% of the attention is booked"
      <span class="fullness" role="img" aria-label={label} data-tip={label}>
        <span style.width="{summary.percent_booked}%"></span>
      </span>
    }
  </a>
}
