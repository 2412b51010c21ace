// What a course would do for each license, shown while it's still being typed.
import ../rules/course { Course }
import ../rules/course_draft { CourseDraft }
import ../rules/history { History }
import ../rules/hours { Hundredths, figure, in_hours }
import ../rules/license { License }
import ../rules/preview
import ../rules/shares
import ../rules/standing { Standing }
import ../state
import ./wording { cycle_dates }

pub view CoursePreview(edit draft: CourseDraft) {
  live untitled = @draft.untitled()

  <fieldset>
    <legend>"Accepted by"</legend>
    <ul>
      for history in state.histories key history.license.id {
        <li>
          <label>
            <input
              type="checkbox"
              aria-label="Accepted by {history.license.name}"
              checked={not @draft.refused_by.has(history.license.id)}
              on.change={@draft.set_accepted(history.license.id, checked)}
            />
            {history.license.name}
          </label>
          if @untitled is some(course) { <Effects before={history} course={course}/> }
        </li>
      }
    </ul>
  </fieldset>
}

// This shows the cycle that the course falls in, or else the current one, and any other whose
// shortfall or carried hours it changes, or where it moves hours over a cap.
view Effects(before: History, course: Course) {
  live after = state.book.history_with(before.license, course)
  license = before.license
  home = before.cycles.find_where(it => it.cycle.covers(course.taken_on)) else license.current_at()

  for at, was in reverse before.cycles key at {
    now = @after.cycles[at]
    if at == home
        or now.shortfall != was.shortfall
        or now.carried != was.carried
        or not preview.losses(was, now, course.id).is_empty() {
      if license.is_kept(at) {
        <span class="cycle">"Kept cycle, {cycle_dates(license.cycle(at))}"</span>
      }
      <b class="change" class.success={now.shortfall < was.shortfall}>
        {change(was.shortfall, now.shortfall, license.is_kept(at))}
      </b>
      <Effect license={license} before={was} after={now} course={course} is_home={at == home}/>
    }
  }
}

fn change(before: Hundredths, after: Hundredths, is_kept: Bool) -> Text {
  if after == before { return "No change" }
  if not is_kept { return "{figure(before)} → {in_hours(after)} to go" }
  if after == 0 { return "{in_hours(before)} short → Complete" }
  "{if before == 0 { "Complete" } else { figure(before) }} → {in_hours(after)} short"
}

view Effect(license: License, before: Standing, after: Standing, course: Course, is_home: Bool) {
  <small>
    if shares.credit_for(after, course.id) is some(credit) {
      "{shares.describe(before.cycle, credit)}."
    } else if before.cycle.covers(course.taken_on) {
      "Not counted."
    } else if is_home {
      "Outside this license's {if license.kept.is_empty() { "cycle" } else { "cycles" }}."
    }
    for at, shift in preview.shifts(before, after, course.id) key at {
      " " <mark>"Moves {in_hours(shift.hours)} of “{shift.title}” to {shift.subject}."</mark>
    }
    for at, loss in preview.losses(before, after, course.id) key at {
      " " <mark>"Moves {in_hours(loss.hours)} of “{loss.title}” over a cap."</mark>
    }
    if after.carried != before.carried {
      " " <mark>"Carried in: {figure(before.carried)} → {in_hours(after.carried)}."</mark>
    }
  </small>
}
