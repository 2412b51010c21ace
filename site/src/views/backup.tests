import clock { FakeClock }
import test_tabs { BrowserTab, css, open_tab }
import ../rules/samples { course_of, license_due, license_for, saved_log, taken }
import ../visits {
  choose_backup, click_each, click_if_shown, delete, open_example, open_with, remaining, store_log,
  stored_log,
}

with test_tabs, Clock = visits.noon_on_january_8()

test "a backup brings back a log that was erased" {
  tab = open_with([license_for(10)], [course_of(2.25)])
  click_each(tab, ["Download a backup", "Erase everything", "Erase"])
  expect remaining(tab).is_empty()
  choose_backup(tab, tab.downloads()[0].text())
  expect remaining(tab) == ["7.75 h to go"]
}

test "a restore replaces her own work only once she agrees" {
  tab = open_with([license_for(10)])
  backup = saved_log([license_for(30)])
  choose_backup(tab, backup)
  tab.click("Cancel")
  expect remaining(tab) == ["10 h to go"]
  choose_backup(tab, backup)
  tab.click("Replace")
  expect remaining(tab) == ["30 h to go"]
}

test "a restore says what it replaces and what it brought, and withdraws any Undo" {
  tab = open_with([license_due(40, "2027-12-31")], [taken("Leases", "2026-06-01", 8)])
  tab.click("Download a backup")
  expect tab.downloads().map(it => it.name) == ["credit-log-2027-01-08.json"]
  delete(tab, "Leases")
  choose_backup(tab, tab.downloads()[0].text())
  expect tab.is_visible("Undo")
  expect tab.is_visible(
    "Its 1 license and 1 course will take the place of your 1 license and 0 courses."
  )
  tab.click("Replace")
  expect tab.is_visible("Restored 1 license and 1 course.") and not tab.is_visible("Undo")
  expect remaining(tab) == ["32 h to go"]
}

test "a file that isn't a backup changes nothing" {
  tab = open_with([license_for(10)])
  doubled = saved_log([], [course_of(1), course_of(1)])
  choose_backup(tab, ["", "\{}", "hello", doubled][each(0..4)])
  expect tab.is_visible("That file isn't a Credit Log backup. Nothing was changed.")
  expect remaining(tab) == ["10 h to go"]
}

test "a backup that has a fault is restored, and she's asked to correct it" {
  tab = open_tab("/")
  choose_backup(tab, saved_log([license_for(0)]))
  expect tab.texts(css(".correction span"))
    == ["License “CPA”: Enter the total hours for the cycle."]
  expect remaining(tab).is_empty()
}

test "leaving the example asks first only if she has changed it, and withdraws any Undo" {
  tab = open_example()
  tab.click("Start my own log")
  tab.click("Explore an example")
  delete(tab, each("State CPA", "Red Flags in the Ledger"))
  expect tab.is_visible("Undo")
  tab.click("Start my own log")
  tab.click("Erase")
  expect tab.is_visible("Explore an example") and not tab.is_visible("Undo")
}

test "an example that she keeps is no longer called one" {
  tab = open_example()
  tab.click("Keep it")
  expect tab.count(css("aside")) == 0 and remaining(tab).size == 3
}

test "a saved log that can't be read is reported" {
  tab = open_tab("/")
  doubled = saved_log([license_for(1), license_for(2)])
  store_log(tab, ["\{", doubled][each(0..2)])
  expect tab.has_text(css(".alert"), "couldn't be read")
}

test "the example doesn't replace a log that this tab hadn't heard of" {
  tab = open_tab("/")
  store_log(tab, saved_log([license_for(10)]), is_heard: false)
  tab.click("Explore an example")
  expect remaining(tab) == ["10 h to go"]
}

test "a restore asks before it replaces a log that can't be read" {
  tab = open_with([license_for(10)], [course_of(1), course_of(1)])
  choose_backup(tab, saved_log([license_for(30)]))
  expect remaining(tab).is_empty()
  tab.click("Replace")
  expect remaining(tab) == ["30 h to go"]
}

const replacers: List<Text> = [
  "Restore", "Explore an example", "Start my own log", "Erase everything", "Start again",
]

fn start_replacing(tab: BrowserTab, control: Str) {
  if control == "Restore" {
    choose_backup(tab, saved_log([license_for(30)]))
  } else {
    click_if_shown(tab, control)
  }
}

// When her log is stored, if it isn't the one that the tab began with.
type Arrival = heard | unheard | during_the_question

test "her log is replaced only if she agrees to a question about that log" {
  set_time_limit(120s)
  hers = [
    saved_log([license_for(10)], [course_of(1)]),
    saved_log([license_for(1), license_for(2)]),
  ][each(0..2)]
  arrival = Arrival.all[each(0..3)]
  tab = match each(0..3) {
    0 => open_tab("/")
    1 => open_example()
    else => open_with([license_for(20)])
  }

  if arrival != :during_the_question { store_log(tab, hers, is_heard: arrival == :heard) }

  start_replacing(tab, replacers[each(0..replacers.size)])
  if arrival == :during_the_question { store_log(tab, hers) }

  // She declines a question about her log, and agrees to one about the log before it.
  is_about_hers =
    ["1 course", "unreadable"].any(words => tab.count(css("dialog"), showing: words) > 0)
  answers: List<Text> = if is_about_hers { ["Cancel"] } else { ["Replace", "Erase"] }
  for answer in answers { click_if_shown(tab, answer) }
  expect stored_log(tab) == hers
}

test "a log that can't be read can be downloaded, and is kept until she agrees to start again" {
  tab = if each(true, false) { open_tab("/") } else { open_with([license_for(10)]) }
  store_log(tab, "half a log")
  expect not tab.is_visible("Add a license") and not tab.is_visible("Log a course")
  tab.click("Download it as it is")
  expect tab.downloads()[0].text() == "half a log"
  tab.click("Start again")
  tab.click("Erase")
  expect tab.is_visible("Add a license")
}

test "work that the browser had no room for is kept if she decides not to erase it" {
  tab = open_with([license_for(10)])
  tab.set_storage_full(true)
  tab.click("Edit CPA")
  tab.type("Total hours", "40")
  tab.click("Save")
  tab.click("Erase everything")
  tab.click("Cancel")
  expect remaining(tab) == ["40 h to go"]
}

fn open_unsaved_example() -> BrowserTab {
  tab = open_tab("/")
  tab.set_storage_full(true)
  tab.click("Explore an example")
  tab.set_storage_full(false)
  tab
}

test "a tab whose last save failed still notices that the log has turned unreadable" {
  tab = open_unsaved_example()
  store_log(tab, "half a log")
  click_if_shown(tab, "Start my own log")
  expect stored_log(tab) == "half a log"
  tab.click("Start again")
  tab.click("Erase")
  expect tab.is_visible("Add a license")
}

test "after a failed save, it's still the stored log that she's asked about" {
  set_time_limit(120s)
  (hers, words) = [
    (saved_log([license_for(10)], [course_of(1)]), "your 1 license and 1 course"),
    (Text("half a log"), "your unreadable log"),
  ][each(0..2)]
  tab = open_unsaved_example()
  store_log(tab, hers, is_heard: each(true, false))
  for control in replacers {
    start_replacing(tab, control)
    expect tab.texts(css("dialog")).all(question => question.contains(words))
    click_if_shown(tab, "Cancel")
    expect stored_log(tab) == hers
  }
}

test "she can erase her log and start again while the clock is reset to 1970"
    with Clock = FakeClock { ms: 0 } {
  tab = open_with([license_for(10)])
  tab.click("Erase everything")
  tab.click("Erase")
  expect tab.is_visible("Add a license")
}
