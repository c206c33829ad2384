// One student's page, as a supervisor sees it and as they see it themselves.
import ../../src/students { Progress, Skill }
import ./layout { Shell }
import ./progress { SignOffList, SkillCard }
import ./sign_off { SignOffDialog }

view StudentScreen(id: Text) at "/students/{id}" in Shell {
  live student = await Server.students.progress(id)

  <title>{@student.name}</title>
  <hgroup><p><a href="/students">"Students"</a></p><h1>{@student.name}</h1></hgroup>
  <div class="columns">
    for skill in @student.skills {
      <SkillCard skill={skill}><SignOffButton student={@student} skill={skill}/></SkillCard>
    }
  </div>
  <SignOffList sign_offs={@student.sign_offs}/>
}

view SignOffButton(student: Progress, skill: Skill) {
  var is_open = false

  <button aria-label="Change the {skill.kind.name} rating" on.click={@is_open = true}>
    "Change rating"
  </button>
  if @is_open {
    <SignOffDialog
      student_id={student.id}
      name={student.name}
      kind={skill.kind}
      current={skill.level}
      on.close={@is_open = false}
    />
  }
}

view MyRatings() at "/ratings" in Shell {
  live mine = await Server.students.my_progress()

  <title>"My ratings"</title>
  <hgroup>
    <h1>"My ratings"</h1>
    <p>"As the supervisor signs you off, you take less attention, and fit into busier hours."</p>
  </hgroup>
  <div class="columns">
    for skill in @mine.skills { <SkillCard skill={skill}></SkillCard> }
  </div>
  <SignOffList sign_offs={@mine.sign_offs}/>
}
