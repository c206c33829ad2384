// Ratings, and the sign-offs that led to them.
import locale
import ../../share/shop_time { length_text }
import ../../share/skills { Level, points_text }
import ../../src/students { ShownSignOff, Skill }

pub view LevelBadge(level: Level) {
  <span class="badge level-{level.name}">
    {level.label}
    if level.points is some(points) { <Pips count={points}/> }
  </span>
}

// A dot for each point of attention.
pub view Pips(count: Int) {
  <span class="pips" role="img" aria-label={points_text(count)}>
    for _ in 0..count { <i></i> }
  </span>
}

pub view SkillCard(skill: Skill, children: view()) {
  <article class="card skill">
    <div>
      <h2>{skill.kind.label}</h2>
      <p class="skill-level">{skill.level.label}</p>
      <p class="muted">
        if skill.level.points is some(points) {
          "Takes {points_text(points)} of attention"
        } else {
          "A supervisor's rating is needed to reserve one"
        }
      </p>
      <p class="muted experience">
        "{length_text(skill.slots_worked)} on the {skill.kind.name} so far"
      </p>
    </div>
    children()
    <div class="ladder" aria-hidden="true">
      for level in Level.all if level != :unrated {
        <span class.reached={Int(level) <= Int(skill.level)}>{level.label}</span>
      }
    </div>
  </article>
}

pub view SignOffList(sign_offs: [ShownSignOff]) {
  <section>
    <h2>"Sign-offs"</h2>
    if sign_offs.is_empty() { <p class="empty">"There are none yet."</p> }
    <ul class="list sign-offs">
      for i, sign_off in sign_offs key i {
        <li>
          <div>
            <strong>"{sign_off.kind.label}: {sign_off.level.label}"</strong>
            if not sign_off.note.is_blank() { <p>{sign_off.note}</p> }
            <small>"{sign_off.supervisor}, {locale.date(sign_off.day)}"</small>
          </div>
        </li>
      }
    </ul>
  </section>
}
