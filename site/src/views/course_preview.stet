// What a course would do for each license, shown while it's still being typed.
import ../rules/course { Course }
import ../rules/course_draft { CourseDraft }
import ../rules/hours { figure, in_hours }
import ../rules/shares
import ../rules/standing { Standing }
import ../state

pub view CoursePreview(edit draft: CourseDraft) {
  live untitled = @draft.untitled()

  <fieldset>
    <legend>"Accepted by"</legend>
    <ul>
      for standing in state.standings key standing.license.id {
        <li>
          <label>
            <input
              type="checkbox"
              aria-label="Accepted by {standing.license.name}"
              checked={not @draft.refused_by.has(standing.license.id)}
              on.change={@draft.set_accepted(standing.license.id, checked)}
            />
            {standing.license.name}
          </label>
          if @untitled is some(course) { <Effect before={standing} course={course}/> }
        </li>
      }
    </ul>
  </fieldset>
}

view Effect(before: Standing, course: Course) {
  live after = state.book.standing_with(before.license, course)

  <b class="change" class.success={@after.shortfall < before.shortfall}>
    if @after.shortfall == before.shortfall {
      "No change"
    } else {
      "{figure(before.shortfall)} → {in_hours(@after.shortfall)} to go"
    }
  </b>
  <small>
    if shares.credit_for(@after, course.id) is some(credit) {
      "{shares.describe(before.license, credit)}."
    } else if before.license.covers(course.taken_on) {
      "Not counted."
    } else {
      "Outside this license's cycle."
    }
    for at, shift in shares.shifts(before, @after, course.id) key at {
      " " <mark>"Moves {in_hours(shift.hours)} of “{shift.title}” to {shift.subject}."</mark>
    }
  </small>
}
