import icons { Icon }
import widgets/toasts
import ./state
import ./views/course_form { CourseDialog }
import ./views/courses { Courses }
import ./views/ledger { LedgerDialog }
import ./views/license_form { LicenseDialog }
import ./views/licenses { Licenses }
import ./views/schedule { Schedule }
import ./views/summary { Summary }
import ./views/welcome { Welcome }

view Page() {
  <div class="page">
    <header class="row">
      <span class="wordmark"><Icon name={icons.book_open_check}/>"Credit Log"</span>
      if not state.book.is_empty() {
        <button class="primary" on.click={course_form.open_new()}>
          <Icon name={icons.plus}/>"Log a course"
        </button>
      }
    </header>
    <main>
      if state.book.is_empty() {
        <Welcome/>
      } else {
        <Summary/>
        <Licenses/>
        if not state.schedule.months.is_empty() { <Schedule/> }
        <Courses/>
      }
    </main>
    <footer>
      "Your log stays in this browser. Check each license's requirements with its board."
    </footer>
    <LicenseDialog/>
    <CourseDialog/>
    <LedgerDialog/>
    <toasts.ToastList/>
  </div>
}
