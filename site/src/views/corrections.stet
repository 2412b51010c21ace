// Asks her to correct what the forms would have refused.
import locale
import ../rules/faults { Fault }
import ../state
import ../today
import ./course_form
import ./license_form
import ./wording { dates_if_kept }

// This takes the place of the figures, which can't be trusted until the faults are gone.
pub view Corrections() {
  <section id="corrections" class="stack">
    <h1>"Your log needs correcting."</h1>
    <p>"Nothing has been lost. Correct or delete each of these, and your hours will be counted."</p>
    for at, fault in state.faults key at { <Correction fault={fault}/> }
  </section>
}

pub view PostdatedCourses() {
  for course in faults.postdated(state.book, today.date) {
    message = "It's dated {locale.date(course.taken_on)}, which hasn't come. The figures below treat it as taken."
    <Correction fault={Fault { item: :course(course), message }}/>
  }
}

// A kept cycle isn't planned, so she has to know if a backup has one that's still running.
pub view UnendedCycles() {
  for license in state.book.licenses {
    for at, cycle in license.kept key at {
      if cycle.due_on < today.date { continue }
      message = "Its deadline hasn't passed. The figures below treat it as ended."
      <Correction fault={Fault { item: :cycle(license, at), message }}/>
    }
  }
}

view Correction(fault: Fault) {
  live name = match fault.item {
    :cycle(license, at) => "License “{license.name}”{dates_if_kept(license, at)}"
    :course(course) => "Course “{course.title}”"
  }

  fn open() {
    match fault.item {
      :cycle(license, at) => license_form.open_cycle(license, at)
      :course(course) => course_form.open_existing(course)
    }
  }

  <div class="alert danger correction">
    <span><b>"{@name}: "</b>{fault.message}</span>
    <button class="small" aria-label="Correct {@name}" on.click={open()}>"Correct"</button>
  </div>
}
