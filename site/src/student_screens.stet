// One student's page, as a supervisor sees it and as they see it themselves.
import ../../src/requests
import ../../src/students
import ./booking_views { BookingList }
import ./layout { Shell }
import ./progress { SignOffList, SkillCard }
import ./request_views { OwnRequests }
import ./sign_off { SignOffButton }

view StudentScreen(id: Text) at "/students/{id}" in Shell {
  live student = await Server.students.progress(id)

  <title>{@student.name}</title>
  <hgroup><p><a href="/students">"Students"</a></p><h1>{@student.name}</h1></hgroup>
  <div class="columns">
    for skill in @student.skills {
      <SkillCard skill={skill}><SignOffButton student={@student} skill={skill}/></SkillCard>
    }
  </div>
  <section>
    <h2>"Bookings to come"</h2>
    if @student.upcoming.is_empty() { <p class="empty">"They have nothing booked."</p> }
    <BookingList upcoming={@student.upcoming} is_supervisor={true}/>
  </section>
  <SignOffList sign_offs={@student.sign_offs}/>
}

view MyBookings() at "/bookings" in Shell {
  live mine = await Server.students.my_progress()
  live waiting = await Server.requests.mine()

  <title>"My bookings"</title>
  <h1>"My bookings"</h1>
  if @mine.upcoming.is_empty() {
    <p class="empty">"You have nothing booked. " <a href="/">"Find a machine"</a></p>
  }
  <BookingList upcoming={@mine.upcoming} is_supervisor={false}/>
  if not @waiting.is_empty() {
    <section>
      <hgroup>
        <h2>"You're waiting for"</h2>
        <p>
          "If there's room before one of these begins, it's booked for you, and you get an email."
        </p>
      </hgroup>
      <OwnRequests waiting={@waiting} shows_days={true}/>
    </section>
  }
}

view MyRatings() at "/ratings" in Shell {
  live mine = await Server.students.my_progress()

  <title>"My ratings"</title>
  <hgroup>
    <h1>"My ratings"</h1>
    <p>"As the supervisor signs you off, you take less attention, and fit into busier hours."</p>
  </hgroup>
  <div class="columns">
    for skill in @mine.skills { <SkillCard skill={skill}></SkillCard> }
  </div>
  <SignOffList sign_offs={@mine.sign_offs}/>
}
