import icons { Icon }
import widgets/dialog
import widgets/toasts
import ./rules/checks
import ./rules/course_draft { CourseDraft }
import ./state
import ./today
import ./views/backup { BackupButtons, ExampleNotice, UnreadableLog }
import ./views/corrections { Corrections, PostdatedCourses, UnendedCycles }
import ./views/course_form { CourseDialog }
import ./views/courses { Courses }
import ./views/license_form { LicenseDialog }
import ./views/licenses { Licenses }
import ./views/plan_chart { PlanChart }
import ./views/report_dialog { ReportDialog }
import ./views/summary { Summary }
import ./views/welcome { Welcome }

// No handler replaces a log that holds her own work, unless she has agreed to that.
claim before state.replace_book(_, _) {
  dialog.confirm returned true or backup.has_own_work returned false
}

// That's decided of the log that's stored, and not of what this tab last heard.
claim before backup.has_own_work() { state.catch_up called }

// The only other way to write the log is the one that leaves an unreadable log alone.
claim never uses Storage.set except [state.replace_book, state.change_book]

// Whether a day has come is judged by the clock as she acts, and not by the date that was drawn.
claim before CourseDraft.finish(_, _, day) { today.read_clock returned day }
claim before checks.check_ended(_, day) { today.read_clock returned day }

view Page() {
  <div class="page">
    <header class="row">
      <span class="wordmark"><Icon name={icons.book_open_check}/>"Credit Log"</span>
      if not state.book.is_empty() and not state.is_unreadable {
        <button class="primary" on.click={course_form.open_new()}>
          <Icon name={icons.plus}/>"Log a course"
        </button>
      }
    </header>
    if state.book.is_example and not state.book.is_empty() and not state.is_unreadable {
      <ExampleNotice/>
    }
    <main>
      if state.is_unreadable {
        <UnreadableLog/>
      } else if state.book.is_empty() {
        <Welcome/>
      } else if not state.faults.is_empty() {
        <Corrections/>
      } else {
        <PostdatedCourses/>
        <UnendedCycles/>
        <Summary/>
        <Licenses/>
        if not state.plan.months.is_empty() { <PlanChart/> }
        <Courses/>
      }
    </main>
    <footer class="row">
      "Your log stays in this browser. Check each license's requirements with its board."
      <BackupButtons/>
    </footer>
    <LicenseDialog/>
    <CourseDialog/>
    <ReportDialog/>
    <dialog.ConfirmDialog/>
    <toasts.ToastList/>
  </div>
}
