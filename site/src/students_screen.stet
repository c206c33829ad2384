// The supervisor's list of students, with a rating for each kind of machine.
import fields
import extra/data_table
import ../../share/shop_time { length_text }
import ../../share/skills { Kind, Level }
import ../../src/students { Skill, Student }
import ./layout { Shell }
import ./progress { LevelBadge }
import ./sign_off { SignOffDialog }

// The table sorts and filters by fields, so each kind of machine has one.
data Row { id: Text, name: Text, email: Text, lathe: Skill, mill: Skill }

Row is fields.Fields

fn Row.new(student: Student) -> Row {
  Student { id, name, email, skills } = student
  Row { id, name, email, lathe: skills[Int(Kind.lathe)], mill: skills[Int(Kind.mill)] }
}

view StudentsScreen() at "/students" in Shell {
  live everyone = await Server.students.list()
  live rows = @everyone.map(student => Row(student))
  live levels =
    Level.all.map(level => data_table.FilterOption { value: level.name, label: level.label })
  live columns = [
    data_table.column("name", "Student"),
    data_table.column("email", "Email"),
    data_table.column("lathe.level", "Lathe", options: @levels),
    data_table.column("mill.level", "Mill", options: @levels),
  ]
  live table = data_table.table(@rows, row => row.id, @columns, default_sort: "name")

  <title>"Students"</title>
  <hgroup>
    <h1>"Students"</h1>
    <p>"Choose a rating to sign someone off. Beside it is their time so far on that kind."</p>
  </hgroup>
  <data_table.DataTable table={@table} label="Students" empty="No students have joined yet.">
    view cell(row, field) {
      match field {
        "name" => <a href="/students/{row.id}"><strong>{row.name}</strong></a>
        "lathe.level" => <RatingButton row={row} skill={row.lathe}/>
        "mill.level" => <RatingButton row={row} skill={row.mill}/>
        else => <span class="muted">{row.email}</span>
      }
    }
  </data_table.DataTable>
}

view RatingButton(row: Row, skill: Skill) {
  var is_open = false

  <span class="row">
    <button
      class="plain rating"
      aria-label="Rate {row.name} on the {skill.kind.name}"
      on.click={@is_open = true}
    >
      <LevelBadge level={skill.level}/>
    </button>
    if skill.slots_worked > 0 {
      <small class="muted experience">{length_text(skill.slots_worked)}</small>
    }
  </span>
  if @is_open {
    <SignOffDialog
      student_id={row.id}
      name={row.name}
      kind={skill.kind}
      current={skill.level}
      on.close={@is_open = false}
    />
  }
}
