// The booking sheet, a day at a time.
import icons { Icon }
import locale
import time { Date }
import ../../share/shop_time { ShopTime, day_text, time_text }
import ../../src/timetable { Rating, Timetable }
import ./layout { Shell }
import ./progress { LevelBadge }
import ./shift_board { Legend, ShiftBoard }
import ./shift_forms { PostShiftButton, TimeZoneWarning }
import ./steady_sheet { steady_sheet }
import ./week_strip { WeekStrip }

view SheetScreen(day: Date? = none) at "/" in Shell {
  live offered = await Server.timetable.of_day(day)
  live steady = steady_sheet(day, @offered)
  live sheet = @steady.sheet

  <title>"Booking sheet"</title>
  <header>
    <h1>{locale.date(@sheet.day, :full)}</h1>
    if @sheet.is_supervisor {
      <PostShiftButton day={max(@sheet.day, @sheet.now.day)}/>
    } else {
      <MyRatings ratings={@sheet.ratings}/>
    }
  </header>
  if @sheet.is_supervisor {
    <TimeZoneWarning shop_zone={@sheet.time_zone}/>
  } else if @sheet.ratings.all(rating => rating.level is :unrated) {
    <p class="alert">
      <Icon name={icons.graduation_cap}/>
      "Welcome. You can reserve a machine once a supervisor has rated you, so stop by during a shift."
    </p>
  }
  if @sheet.is_clock_waiting { <ClockWaiting now={@sheet.now}/> }
  <WeekStrip week={@sheet.week} shown={@sheet.day} today={@sheet.now.day}/>
  <Boards sheet={@sheet}/>
}

view MyRatings(ratings: [Rating]) {
  <a class="row my-ratings" href="/ratings">
    for rating in ratings {
      <span>"{rating.kind.label} " <LevelBadge level={rating.level}/></span>
    }
  </a>
}

// Without this, hours that are still to come would seem to be over for no reason.
view ClockWaiting(now: ShopTime) {
  live shown = "{time_text(now.slot)} on {day_text(now.day)}"

  <p class="alert warning clock-waiting">
    <Icon name={icons.clock}/>
    "The clocks have gone back. This sheet stays at {@shown} until they catch up."
  </p>
}

view Boards(sheet: Timetable) {
  for board in sheet.boards key board.listed.id {
    <ShiftBoard board={board} now={sheet.now} is_supervisor={sheet.is_supervisor}/>
  }
  if sheet.is_supervisor and not sheet.has_machines {
    <FirstSteps/>
  } else if sheet.boards.is_empty() {
    <p class="empty"><Icon name={icons.eye_off}/>"No supervisor is on, so the shop is closed."</p>
  } else {
    <Legend is_supervisor={sheet.is_supervisor}/>
  }
}

view FirstSteps() {
  <article class="card stack">
    <h2>"Set up your shop"</h2>
    <ol>
      <li><a href="/machines">"List the lathes and mills."</a></li>
      <li>
        <a href="/shifts">"Post your shifts,"</a>" each with the attention that you can give."
      </li>
      <li>
        <a href="/students">"Rate your students"</a>" as they join. They can reserve from then on."
      </li>
    </ol>
  </article>
}
