// The dialog in which a supervisor changes a rating.
import calls
import widgets/toasts
import ../../share/skills { Kind, Level, points_text }
import ../../src/card { Note }
import ../../src/ratings { Preview, RatingChange, UnderWay }
import ../../src/students { Progress, Skill }
import ./booking_views { Losses }
import ./parts { FormButtons, RadioCard, TitledDialog }
import ./progress { Pips }

pub view SignOffButton(student: Progress, skill: Skill) {
  var is_open = false

  <button aria-label="Change the {skill.kind.name} rating" on.click={@is_open = true}>
    "Change rating"
  </button>
  if @is_open {
    <SignOffDialog
      student_id={student.id}
      name={student.name}
      kind={skill.kind}
      current={skill.level}
      on.close={@is_open = false}
    />
  }
}

pub view SignOffDialog(student_id: Text, name: Str, kind: Kind, current: Level, on.close) {
  var level = Level.all.get(Int(current) + 1) else current
  var note = ""
  live preview = Server.ratings.preview(student_id, kind, @level)

  <TitledDialog title="Rate {name} on the {kind.name}" on.close={on.close()}>
    <fieldset class="choices" aria-label="Rating">
      for choice in Level.all {
        <RadioCard
          label={choice.label}
          meaning={choice.meaning}
          is_checked={choice == @level}
          on.choose={@level = choice}
        >
          if choice == current { <span class="badge">"Now"</span> }
          if choice.points is some(points) { <Pips count={points}/> }
        </RadioCard>
      }
    </fieldset>
    <label>
      "Note for the student (optional)"
      <textarea value={edit @note} maxlength="300"></textarea>
    </label>
    if @preview is some(preview) {
      <Effects preview={preview}/>
      <Signature
        key={preview.change.to}
        change={preview.change}
        note={@note}
        on.close={on.close()}
      />
    }
  </TitledDialog>
}

view Effects(preview: Preview) {
  RatingChange { kind, from, to, lost, under_way, .. } = preview.change

  if from == to { return }
  if under_way is some(reached) { <UnderWayEffect reached={reached} level={to}/> }
  if preview.kept > 0 and from.points is some(before) and to.points is some(after) {
    bookings = preview.kept.with_noun("future {kind.name} booking", "future {kind.name} bookings")
    <p class="alert" class.success={after < before}>
      "{bookings} will take {points_text(after)} instead of {before}."
    </p>
  }
  <Losses lost={lost}/>
}

view UnderWayEffect(reached: UnderWay, level: Level) {
  UnderWay { booking, outcome } = reached
  which = "booking that's under way ({booking.machine}, {booking.period.text()})"

  <p class="alert" class.warning={outcome is :ended}>
    match outcome {
      :left_alone => "The {which} already takes {points_text(booking.points)}, and will stay as it is."
      :repriced => if level.points is some(points) {
        "The rest of the {which} will take {points_text(points)} instead of {booking.points}."
      }
      :ended => "The {which} will be ended, with a notice."
    }
  </p>
}

// This starts over for each level, so that only someone else's change counts as a surprise.
view Signature(change: RatingChange, note: Text, on.close) {
  live decision = calls.deciding_on(change)

  <form
    on.submit={
      checked_note = Note.of(note) else fail calls.invalid("Keep the note to 300 characters.")
      await Server.ratings.sign_off(@decision.seen, checked_note)
      toasts.show("The rating has been changed.", kind: :success)
      await on.close()
    }
  >
    <FormButtons submit="Sign off" is_disabled={change.to == change.from} on.cancel={on.close()}/>
  </form>
}
