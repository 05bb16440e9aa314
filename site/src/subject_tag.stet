// A subject's name and icon, in its color.
import icons { Icon }
import ./school { Subject }

pub view SubjectTag(subject: Subject) {
  <span class="subject-tag subject-{subject.name}">
    <SubjectIcon subject={subject}/>{subject.label}
  </span>
}

pub view SubjectIcon(subject: Subject) {
  icon = match subject {
    :art => icons.palette
    :biology => icons.sprout
    :chemistry => icons.flask_conical
    :computing => icons.laptop
    :drama => icons.drama
    :english => icons.book_open
    :french => icons.croissant
    :geography => icons.earth
    :history => icons.castle
    :maths => icons.pi
    :music => icons.music
    :pe => icons.volleyball
    :physics => icons.atom
  }

  <span class="subject-icon subject-{subject.name}"><Icon name={icon}/></span>
}
