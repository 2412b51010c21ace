import icons { Icon }
import widgets/toasts
import ./state
import ./views/license_form { LicenseDialog }
import ./views/licenses { Licenses }
import ./views/welcome { Welcome }

view Page() {
  <div class="page">
    <header class="row">
      <span class="wordmark"><Icon name={icons.book_open_check}/>"Credit Log"</span>
    </header>
    <main>
      if state.book.is_empty() {
        <Welcome/>
      } else {
        <Licenses/>
      }
    </main>
    <footer>
      "Your log stays in this browser. Check each license's requirements with its board."
    </footer>
    <LicenseDialog/>
    <toasts.ToastList/>
  </div>
}
