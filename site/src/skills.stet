// The notches that have been earned for each skill.
import icons { Icon }
import ./mastery { Mastery, notches_needed }
import ./slips { Skill }

pub view Skills(mastery: Mastery) {
  <section class="panel">
    <h2>"Skills"</h2>
    <ul>
      for skill in Skill.all {
        notches = mastery.notches(skill)
        <li class.mastered={mastery.has(skill)}>
          {skill.title}
          <span class="standing" aria-hidden={not mastery.has(skill)}>
            if mastery.has(skill) {
              <Icon name={icons.check}/>"Mastered"
            } else {
              "{notches} of {notches_needed}"
            }
          </span>
          <span
            class="notches"
            role="img"
            aria-label="{skill.title}: {notches} of {notches_needed} notches"
          >
            for notch in 0..notches_needed { <i class.earned={notch < notches}></i> }
          </span>
        </li>
      }
    </ul>
    <p class="muted">
      "A right answer earns a notch, and three master a skill. A miss clears them. With labels on, or on another try, neither happens."
    </p>
  </section>
}
