// The booking sheet, a day at a time.
import icons { Icon }
import locale
import time { Date }
import ../../src/students { Skill }
import ../../src/timetable { Timetable }
import ./layout { Shell }
import ./progress { LevelBadge }
import ./shift_board { Legend, ShiftBoard }
import ./shift_forms { PostShiftButton, TimeZoneWarning }
import ./week_strip { WeekStrip }

view SheetScreen(day: Date? = none) at "/" in Shell {
  live sheet = await Server.timetable.of_day(day)

  <title>"Booking sheet"</title>
  <header>
    <h1>{locale.date(@sheet.day, :full)}</h1>
    if @sheet.is_supervisor {
      <PostShiftButton day={max(@sheet.day, @sheet.now.day)}/>
    } else {
      <MySkills skills={@sheet.skills}/>
    }
  </header>
  if @sheet.is_supervisor {
    <TimeZoneWarning shop_zone={@sheet.time_zone}/>
  } else if @sheet.skills.all(skill => skill.level is :unrated) {
    <p class="alert">
      <Icon name={icons.graduation_cap}/>
      "Welcome. You can reserve a machine once a supervisor has rated you, so stop by during a shift."
    </p>
  }
  <WeekStrip week={@sheet.week} shown={@sheet.day} today={@sheet.now.day}/>
  <Boards sheet={@sheet}/>
}

view MySkills(skills: [Skill]) {
  <a class="row my-skills" href="/ratings">
    for skill in skills {
      <span>"{skill.kind.label} " <LevelBadge level={skill.level}/></span>
    }
  </a>
}

view Boards(sheet: Timetable) {
  for board in sheet.boards key board.listed.id {
    <ShiftBoard board={board} now={sheet.now} is_supervisor={sheet.is_supervisor}/>
  }
  if sheet.boards.is_empty() {
    <p class="empty"><Icon name={icons.eye_off}/>"No supervisor is on, so the shop is closed."</p>
  } else {
    <Legend is_supervisor={sheet.is_supervisor}/>
  }
}
