// Undoing the deletion of a license or a course. views/kept_cycles.tests has that of a cycle.
import test_tabs { BrowserTab, css, open_tab }
import ./rules/course { Course }
import ./rules/license { License }
import ./rules/samples { course_of, day, license_due, license_for, saved_log, studied, taken }
import ./visits {
  delete, open_example, open_with, read_log, remaining, start_course, store_log, stored_log,
  undo_deletion, uses,
}

with test_tabs, Clock = visits.noon_on_january_8()

test "Undo puts a deleted course back just as it was" {
  tab = open_example()
  before = stored_log(tab)
  delete(tab, "Red Flags in the Ledger")
  expect remaining(tab) == ["27.5 h to go", "11 h to go", "35 h to go"]
  tab.click("Undo")
  expect before is not none and stored_log(tab) == before
}

test "Undo doesn't count a course twice, if she has logged it again" {
  tab = open_with([license_for(10)], [course_of(4, ["Tax"])])
  delete(tab, "In person Tax")
  start_course(tab, "In person Tax", "4")
  tab.type("Finished on", "2027-01-04")
  tab.click("Save")
  tab.click("Undo")
  expect remaining(tab) == ["6 h to go"]
  expect tab.is_visible("That can't be undone. You've already logged that course on that day.")
}

test "Undo brings back what was deleted, even in a tab that had missed a change to it" {
  tab = open_with([license_for(10)], [course_of(4, ["Tax"])])
  newer = saved_log([license_for(40)], [course_of(1, ["Tax"])])
  store_log(tab, newer, is_heard: false)
  delete(tab, each("CPA", "In person Tax"))
  tab.click("Undo")
  expect remaining(tab) == ["39 h to go"]
}

test "a deleted license comes back with Undo, and still refuses what it did" {
  tab = open_example()
  delete(tab, "Enrolled Agent")
  expect remaining(tab) == ["19.5 h to go", "3 h to go"]
  tab.click("Undo")
  expect tab.is_visible("37 of 72 h counted")
}

test "Undo doesn't bring back a license whose name has been taken" {
  tab = open_example()
  delete(tab, "Enrolled Agent")
  tab.click("Edit State CPA")
  tab.type("Name", "enrolled agent")
  tab.click("Save")
  tab.click("Undo")
  expect remaining(tab) == ["19.5 h to go", "3 h to go"]
  expect tab.is_visible("That can't be undone. You already have a license with that name.")
}

test "a license that comes back with Undo counts a subject that was spelled another way meanwhile" {
  tab = open_with([license_for(4, [("Yellow Book", 4)])], [course_of(1)])
  delete(tab, "CPA")
  start_course(tab, "Government Audits", "4")
  tab.type("Could count as", "yellow book")
  tab.focus("Title")
  tab.click("Save")
  tab.click("Undo")
  expect remaining(tab) == ["Complete"]
}

test "Undo doesn't replace a license that another tab has saved since" {
  first = open_with([license_for(10)], [course_of(4)])
  second = open_tab("/")
  for tab in [first, second] { tab.click("Edit CPA") }

  first.click("Delete")
  second.type("Total hours", "40")
  second.click("Save")
  first.click("Undo")
  expect remaining(second) == ["36 h to go"]
}

// Undo also puts each back in its place, which decides the order of licenses that are due on one
// day, and which of one day's courses is over a cap.
const cpa = license_due(40, "2027-12-31")
const agent = license_due(40, "2027-12-31", "Agent")

fn cards(tab: BrowserTab) -> List<Text> { tab.texts(css(".license h3")) }

// The hours that are left this month, and those planned in all.
fn planned(tab: BrowserTab) -> List<Text> { tab.texts(css(".summary dd:first-of-type"))[..2] }

test "deleting a license and undoing that leaves the plan as it was, after a reload too" {
  tab = open_with([License { ..agent, starts_on: day("2027-07-01") }, cpa])
  expect planned(tab) == ["0 h", "40 h"] and cards(tab) == ["Agent", "CPA"]
  delete(tab, "Agent")
  tab.click("Undo")
  expect planned(tab) == ["0 h", "40 h"] and cards(tab) == ["Agent", "CPA"]
  tab.reload()
  expect planned(tab) == ["0 h", "40 h"] and cards(tab) == ["Agent", "CPA"]
}

test "January keeps its subjects when two deletions are undone in either order" {
  tab = open_with([
    License { ..cpa, minimums: license_for(40, [("Ethics", 4)]).minimums },
    License { ..agent, minimums: license_for(40, [("Taxes", 10)]).minimums },
  ])

  for name in ["CPA", "Agent"] { delete(tab, name) }
  for name in each(["CPA", "Agent"], ["Agent", "CPA"]) { undo_deletion(tab, name) }

  expect tab.texts(css(".month:first-child .details span")) == ["4 h Ethics", "1 h Taxes"]
  expect cards(tab) == ["CPA", "Agent"]
}

test "courses of one day keep their order, however their deletions are undone" {
  log: List<Course> = [
    taken("Update", "2026-01-05", 1),
    studied("Trusts", "2026-05-05", 7),
    studied("Estates", "2026-05-05", 7),
  ]
  tab = open_with([samples.capped_cpa], log)
  first = each(0..3)
  deleted = [log[first], log[(first + each(1, 2)) % 3]]
  for course in deleted { delete(tab, course.title) }

  undo_deletion(tab, deleted[each(0, 1)].title)
  tab.click("Undo")

  expect uses(tab).has("Estates, CPA: 3 h any subject, 4 h over a cap")
  expect read_log(tab).courses == log
}

// A backup may give a license and a course the same id, as these have.
table Item | title: Str | id: Str {
  cpa      | "CPA"      | "1"
  agent    | "Agent"    | "2"
  examiner | "Examiner" | "3"
  leases   | "Leases"   | "3"
  trusts   | "Trusts"   | "1"
}

// places.tests draws longer mixes, which are too slow to click through.
test "deletions that are undone in any order leave the page and its log as they were" {
  set_time_limit(120s)
  turns = [each(0..5), each(0..5), 0, 1, 2, 3, 4].map(at => Item.all[at])
  tab = open_with(
    Item.all[..3].map(it => License { ..cpa, id: it.id, name: it.title }),
    Item.all[3..].map(it => Course { ..taken(it.title, "2026-05-05", 1), id: it.id }),
  )

  (screen, log) = (tab.screen(), read_log(tab))

  // An item's turn deletes it, or undoes that.
  var gone = List<Item>()
  for item in turns {
    if gone.find(item) is some(at) {
      undo_deletion(tab, gone.remove(at).title)
    } else {
      delete(tab, item.title)
      gone.push(item)
    }
  }

  for item in gone { undo_deletion(tab, item.title) }

  expect read_log(tab) == log and tab.screen() == screen
}
