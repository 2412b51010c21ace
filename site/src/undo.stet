// Deleting a license, a course or a cycle, and the offer to bring it back.
import locale
import widgets/toasts
import ./rules/course { Course }
import ./rules/license { Cycle, License }
import ./rules/logbook { Logbook }
import ./rules/places { Place, Places }
import ./state
import ./today

// A backup may give a license and a course the same id.
type Id = license(Text) | course(Text)

// A cycle needs no place, since it goes back by its dates.
type Deleted =
  | license(License, Place<Id>)
  | course(Course, Place<Id>)
  | cycle(license_id: Text, Cycle)

var places = Places<Id>()

fn license_ids(book: Logbook) -> List<Id> { book.licenses.map(it => Id.license(it.id)) }
fn course_ids(book: Logbook) -> List<Id> { book.courses.map(it => Id.course(it.id)) }

pub fn delete_license(id: Text) {
  (license, at) = state.change_book(it => it.delete_license(id)) else return
  place = @places.hold(:license(id), license_ids(state.book)[..at])
  offer("Deleted {license.name}.", :license(license, place))
}

pub fn delete_course(id: Text) {
  (course, at) = state.change_book(it => it.delete_course(id)) else return
  place = @places.hold(:course(id), course_ids(state.book)[..at])
  offer("Deleted {course.title}.", :course(course, place))
}

pub fn remove_cycle(seen: License, at: Int) {
  state.change_book(it => it.remove_cycle(seen, at))
  cycle = seen.cycle(at)
  notice = "Removed the cycle of {seen.name} that's due {locale.date(cycle.due_on)}."
  offer(notice, :cycle(seen.id, cycle))
}

action offer(notice: Text, deleted: Deleted) {
  overlap if running

  is_wanted = await toasts.show_with_button(notice, "Undo")
  if deleted is :license(_, place) | :course(_, place) { @places.release(place) }
  if not is_wanted { return }
  put_back(deleted) catch problem {
    toasts.show("That can't be undone. {problem.message}", kind: :error)
  }
}

fn put_back(deleted: Deleted) {
  match deleted {
    :license(license, place) => {
      state.change_book(it => it.put_license_back(license, place.position_among(license_ids(it))))
    }
    :course(course, place) => {
      state.change_book(it => it.put_course_back(course, place.position_among(course_ids(it))))
    }
    :cycle(license_id, cycle) => {
      day = today.read_clock()
      state.change_book(it => it.put_cycle_back(license_id, cycle, day))
    }
  }
}

// An offer belongs to one log, so it goes when that's replaced.
pub fn withdraw_offers() {
  offer.stop()
  @places = Places()
}
