import json
import test_tabs { BrowserTab, css, open_tab }
import ./rules/license { Cycle }
import ./rules/samples { course_of, license_for, license_with, saved_log, year_of }
import ./visits {
  click_each, click_if_shown, delete, open_example, open_with, refusal, remaining, start_course,
  store_log, stored_log,
}

with test_tabs, Clock = visits.noon_on_january_8()

const half_a_log = "half a log"

fn expect_half_a_log(tab: BrowserTab) {
  expect stored_log(tab) == half_a_log
  click_if_shown(tab, "Cancel")
  tab.click("Download it as it is")
  expect tab.downloads().last()?.text() == half_a_log
}

test "a course form isn't saved over a log that has turned unreadable" {
  tab = open_with([license_for(10)])
  start_course(tab, "Leases", "2")
  store_log(tab, half_a_log)
  expect refusal(tab).contains("can't be read")
  expect tab.value("Title") == "Leases" and tab.value("Credit hours") == "2"
  expect_half_a_log(tab)
}

test "a license form is refused while the log is unreadable, and saved once it's repaired" {
  tab = open_with([license_for(10)])
  tab.click("Edit CPA")
  tab.type("Total hours", "40")
  store_log(tab, half_a_log)
  expect refusal(tab).contains("can't be read") and stored_log(tab) == half_a_log
  store_log(tab, saved_log([license_for(10)], [course_of(3)]))
  expect refusal(tab) == "" and remaining(tab) == ["37 h to go"]
}

test "Undo doesn't write over a log that has turned unreadable" {
  tab = open_with([license_for(10)], [Course { ..course_of(3), title: "Leases" }])
  delete(tab, "Leases")
  store_log(tab, half_a_log)
  tab.click("Undo")
  expect_half_a_log(tab)
}

test "the example can't be kept in place of a log that has turned unreadable" {
  tab = open_example()
  expect tab.is_visible("Keep it")
  store_log(tab, half_a_log)
  expect not tab.is_visible("Keep it")
  expect_half_a_log(tab)
}

test "keeping the example keeps a course that she added to it" {
  tab = open_example()
  start_course(tab, "My own course", "2")
  tab.click("Save")
  tab.click("Keep it")
  expect tab.is_visible("My own course")
  tab.reload()
  expect tab.is_visible("My own course") and not tab.is_visible("Keep it")
}

// Each way to change a part of the log. She presses `first`, and then `last` makes the change.
table Writer     | first: List<Text>                         | last: Str {
  save_license   | ["Edit CPA"]                              | "Save"
  delete_license | ["Edit CPA"]                              | "Delete license"
  undo_license   | ["Edit CPA", "Delete license"]            | "Undo"
  correct_cycle  | ["Edit CPA, Jan 1, 2026 to Dec 31, 2026"] | "Save"
  remove_cycle   | ["Edit CPA"]                              | "Remove this cycle"
  undo_cycle     | ["Edit CPA", "Remove this cycle"]         | "Undo"
  settle         | []                                        | "Settled with the board for CPA, Jan 1, 2026 to Dec 31, 2026"
  save_course    | ["Edit Leases"]                           | "Save"
  delete_course  | ["Edit Leases"]                           | "Delete"
  undo_course    | ["Edit Leases", "Delete"]                 | "Undo"
  set_busy       | []                                        | "July"
  keep_example   | []                                        | "Keep it"
}

// It began as the example, but all that's in it is now hers.
fn her_log() -> Logbook {
  var log = Logbook()
  log.save_license(License { ..license_for(20), id: "ea", name: "Agent" })
  log.save_license(license_with([year_of(2026, 5), year_of(2027, 10)]))
  for title in ["Leases", "Trusts"] { log.save_course(Course { ..course_of(3), id: title, title }) }
  log.set_busy(10, true)
  log.set_example(true)
  log
}

fn open_ready_for(writer: Writer, was_full: Bool = false) -> BrowserTab {
  tab = open_tab("/")
  store_log(tab, json.encode(her_log()))
  tab.set_storage_full(was_full)
  if was_full { tab.click("June") }
  click_each(tab, writer.first)

  if writer is :save_license | :correct_cycle { tab.type("Total hours", "40") }
  if writer == :save_course { tab.type("Credit hours", "4") }
  tab.set_storage_full(false)
  tab
}

test "each change stores her log with just that part changed" {
  set_time_limit(120s)
  writer = Writer.all[each(0..Writer.all.size)]
  var log = her_log()
  (cpa, leases) = (copy log.licenses[1], copy log.courses[0])
  match writer {
    :save_license => log.save_license(License { ..cpa, required: 40 }, seen: cpa)
    :delete_license => _ = log.delete_license(cpa.id)
    :correct_cycle => log.save_license(License { ..cpa, kept: [year_of(2026, 40)] }, seen: cpa)
    :remove_cycle => log.save_license(license_with(cpa.kept), seen: cpa)
    :settle => {
      log.save_license(License { ..cpa, kept: [Cycle { ..cpa.kept[0], settled: 5 }] }, seen: cpa)
    }
    :save_course => log.save_course(Course { ..leases, hours: 4 }, seen: leases)
    :delete_course => _ = log.delete_course(leases.id)
    :undo_license | :undo_cycle | :undo_course => {}
    :set_busy => log.set_busy(7, true)
    :keep_example => log.set_example(false)
  }

  tab = open_ready_for(writer)
  tab.click(writer.last)
  expect stored_log(tab) == json.encode(log)
}

test "each change to an unreadable log is withdrawn, or refused with the reason" {
  set_time_limit(120s)
  writer = Writer.all[each(0..Writer.all.size)]
  tab = open_ready_for(writer, was_full: each(false, true))
  forms = tab.count(css("dialog form"))
  store_log(tab, half_a_log, is_heard: each(true, false))
  if tab.is_visible(writer.last) {
    tab.click(writer.last)
    expect stored_log(tab) == half_a_log
    expect tab.has_text(css("form .alert, .toast"), "can't be read")
  }

  expect tab.count(css("dialog form")) == forms
  expect_half_a_log(tab)
}

test "looking at the stored log before a change keeps the work that there was no room for" {
  tab = open_with([license_for(10)])
  tab.set_storage_full(true)
  for title in ["Leases", "Trusts"] {
    start_course(tab, title, "2")
    tab.click("Save")
  }

  tab.set_storage_full(false)
  tab.click("July")
  tab.reload()
  expect remaining(tab) == ["6 h to go"]
}
