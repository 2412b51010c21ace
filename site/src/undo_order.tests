// Undo puts a license back in its place, which decides the order of those that are due on one day.
import test_tabs { BrowserTab, css }
import ./rules/course { Course }
import ./rules/license { License }
import ./rules/samples { day, license_due, license_for, taken }
import ./visits { delete, open_with, read_log, undo }

with test_tabs, Clock = visits.noon_on_january_8()

const cpa = license_due(40, "2027-12-31")
const agent = license_due(40, "2027-12-31", "Agent")

fn cards(tab: BrowserTab) -> List<Text> { tab.texts(css(".license h3")) }

// The hours that are left this month, and those planned in all.
fn planned(tab: BrowserTab) -> List<Text> { tab.texts(css(".summary dd:first-of-type"))[..2] }

test "deleting a license and undoing that leaves the plan as it was, after a reload too" {
  tab = open_with([License { ..agent, starts_on: day("2027-07-01") }, cpa])
  expect planned(tab) == ["0 h", "40 h"] and cards(tab) == ["Agent", "CPA"]
  delete(tab, "Agent")
  tab.click("Undo")
  expect planned(tab) == ["0 h", "40 h"] and cards(tab) == ["Agent", "CPA"]
  tab.reload()
  expect planned(tab) == ["0 h", "40 h"] and cards(tab) == ["Agent", "CPA"]
}

test "January keeps its subjects when two deletions are undone in either order" {
  tab = open_with([
    License { ..cpa, minimums: license_for(40, [("Ethics", 4)]).minimums },
    License { ..agent, minimums: license_for(40, [("Taxes", 10)]).minimums },
  ])

  for name in ["CPA", "Agent"] { delete(tab, name) }
  for name in each(["CPA", "Agent"], ["Agent", "CPA"]) { undo(tab, name) }

  expect tab.texts(css(".month:first-child .details span")) == ["4 h Ethics", "1 h Taxes"]
  expect cards(tab) == ["CPA", "Agent"]
}

// A backup may give a license and a course the same id, as these have.
table Item | title: Str | id: Str {
  cpa      | "CPA"      | "1"
  agent    | "Agent"    | "2"
  examiner | "Examiner" | "3"
  leases   | "Leases"   | "3"
  trusts   | "Trusts"   | "1"
}

// places.tests draws longer mixes, which are too slow to click through.
test "deletions that are undone in any order leave the page and its log as they were" {
  set_time_limit(120s)
  turns = [each(0..5), each(0..5), 0, 1, 2, 3, 4].map(at => Item.all[at])
  tab = open_with(
    Item.all[..3].map(it => License { ..cpa, id: it.id, name: it.title }),
    Item.all[3..].map(it => Course { ..taken(it.title, "2026-05-05", 1), id: it.id }),
  )

  (screen, log) = (tab.screen(), read_log(tab))

  // An item's turn deletes it, or undoes that.
  var gone = List<Item>()
  for item in turns {
    if gone.find(item) is some(at) {
      undo(tab, gone.remove(at).title)
    } else {
      delete(tab, item.title)
      gone.push(item)
    }
  }

  for item in gone { undo(tab, item.title) }

  expect read_log(tab) == log and tab.screen() == screen
}
