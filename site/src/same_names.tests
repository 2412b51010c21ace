// Names that are typed differently, but are the same to her.
import test_tabs { BrowserTab, css, open_tab, role }
import ./rules/license { License }
import ./rules/samples { day, license_for, saved_log, taken }
import ./visits {
  choose_backup, fill_in_course, open_with, read_log, refusal, remaining, store_log, subjects_of,
  warnings,
}
import ./rules/course { Course }

with test_tabs, Clock = visits.noon_on_january_8()

const cpa = License {
  ..license_for(40, [("Professional Ethics", 4)]),
  starts_on: day("2026-01-01"),
}

const tax_update = taken("Tax Update", "2026-05-05", 8)
const already_logged = "You've already logged that course on that day."

test "a doubled space makes no new title or subject, though a missing one does" {
  tab = open_with([cpa], [tax_update])
  fill_in_course(tab, taken("Tax  Update", "2026-05-05", 8))
  expect refusal(tab) == already_logged and remaining(tab) == ["32 h to go"]
  tab.click("Cancel")

  fill_in_course(tab, taken("Rules", "2026-05-05", 4))
  tab.type("Could count as", "Professional  Ethics")
  tab.focus("Title")
  expect refusal(tab) == "" and remaining(tab) == ["28 h to go"]
  expect subjects_of(tab, "CPA")[0] == "Professional Ethics 4 of 4: Met"

  fill_in_course(tab, taken("TaxUpdate", "2026-05-05", 8))
  expect refusal(tab) == "" and remaining(tab) == ["20 h to go"]
}

test "a backup or a saved log with such a repeat opens for correction, with both courses" {
  log = [tax_update, taken("Tax  Update", "2026-05-05", 8)]
  tab = open_tab("/")
  if each(true, false) {
    choose_backup(tab, saved_log([cpa], log))
  } else {
    store_log(tab, saved_log([cpa], log))
  }

  expect warnings(tab) == ["Course “Tax Update”: {already_logged} Correct"]
  expect read_log(tab).courses == log
  tab.click(css(".correction button"))
  tab.click("Delete")
  expect remaining(tab) == ["32 h to go"]
}

test "a subject is offered, and a course is found, however either is spaced" {
  (saved, typed) =
    each(("Professional Ethics", "professional  eth"), ("Professional  Ethics", "professional eth"))

  courses: List<Course> = [tax_update, taken(saved, "2026-05-05", 1)]
  tab = open_with([license_for(40, [(saved, 4)])], courses)
  tab.type("Search", typed)
  expect tab.texts(css("#courses .course b")) == ["Professional Ethics"]
  for (form, field) in [("Log a course", "Could count as"), ("Add a license", "Subject 1")] {
    tab.click(form)
    tab.type(field, typed)
    expect tab.texts(role(:option, "Professional Ethics")) == ["Professional Ethics"]
    tab.type(field, "")
    tab.focus(if form == "Log a course" { "Title" } else { "Name" })
    tab.click("Cancel")
  }
}
