import test_tabs { BrowserTab, css, open_tab }
import ../rules/course { Course }
import ../rules/samples { course_of, day, license_for, license_with, saved_log, year_of }
import ../visits { open_example, open_with, refusal, remaining, store_log, subjects_of }

with test_tabs, Clock = visits.noon_on_january_8()

fn start_license(tab: BrowserTab) {
  tab.click("Add a license")
  tab.type("Name", "Ohio CPA")
  tab.type("Cycle starts", "2026-01-01")
  tab.type("Deadline", "2028-12-31")
  tab.type("Total hours", "120")
}

test "a first license is entered with its minimums and a cap" {
  tab = open_tab("/")
  start_license(tab)
  tab.type("Subject 1", " ethics")
  tab.type("Hours for subject 1", "3")
  tab.click("Add a minimum")
  expect tab.is_focused("Subject 2")
  tab.type("Self-study cap", "0")
  tab.click("Save")
  expect subjects_of(tab, "Ohio CPA")
    == ["Ethics 0 of 3: 3 h left", "Any subject 0 of 117: 117 h left"]
  expect tab.texts(css(".cap")) == ["Self-study cap: 0 of 0 h used"]
}

test "each mistake in a license is explained, and nothing is saved" {
  tab = open_example()
  start_license(tab)
  tab.type("Hours for subject 1", "121")
  expect refusal(tab) == "Each minimum needs a subject."
  tab.type("Subject 1", "Taxes")
  expect refusal(tab) == "The minimums add up to 121 h, which is more than the total."
  tab.click("Add a minimum")
  tab.type("Subject 2", "TAXES")
  expect refusal(tab) == "Taxes is listed twice."
  tab.type("Subject 2", "Law")
  expect refusal(tab) == "Enter the hours for Law."
  tab.type("Total hours", "")
  expect refusal(tab) == "Enter the total hours for the cycle."
  tab.type("Deadline", "2025-12-31")
  expect refusal(tab) == "The deadline is before the cycle starts."
  tab.type("Name", "state cpa")
  expect refusal(tab) == "You already have a license with that name."
  tab.type("Name", " ")
  expect refusal(tab) == "Give the license a name."
  tab.click("Cancel")
  expect remaining(tab).size == 3
}

test "lifting a cap and removing a minimum recount the same courses" {
  tab = open_example()
  tab.click("Edit State CPA")
  tab.type("Self-study cap", "")
  tab.click("Remove subject 1")
  tab.click("Save")
  expect remaining(tab) == ["16.5 h to go", "3 h to go", "35 h to go"]
  expect subjects_of(tab, "State CPA")[..2] == ["Auditing 16 of 16: Met", "Ethics 2 of 4: 2 h left"]
}

test "the next cycle follows an ended one, and counts only its own courses" {
  ended = License { ..license_for(10), starts_on: day("2025-01-01"), due_on: day("2026-12-31") }
  tab = open_with(
    [ended],
    [Course { ..course_of(10, ["Tax"]), taken_on: day("2026-12-31") }, course_of(3)],
  )
  expect remaining(tab) == ["Complete"]
  tab.click("Start next cycle of CPA")
  expect tab.value("Cycle starts") == "2027-01-01" and tab.value("Deadline") == "2028-12-31"
  tab.click("Save")
  expect remaining(tab) == ["7 h to go"]
}

test "a complaint is scrolled into view on a small screen" {
  tab = open_example()
  tab.resize(360, 600)
  tab.click("Add a license")
  tab.press_in("Name", "enter")
  test_tabs.wait(1s)
  expect tab.bounding_box(css("#complaint")).y < 560.0
}

test "a cap that's typed as “4 h” isn't saved as no cap" {
  tab = open_with([license_for(10, [], [(:self_study, 2)])], [course_of(10, [], :self_study)])
  tab.click("Edit CPA")
  tab.type("Self-study cap", "4 h")
  tab.click("Add a minimum")
  expect refusal(tab)
    == "Self-study cap: enter hours from 0 to 1000, such as 12.25, or leave it blank."
  expect remaining(tab) == ["8 h to go"]
}

test "a tab that had missed a change to a license can edit it once she has opened it again" {
  tab = open_with([license_for(10)])
  store_log(tab, samples.saved_log([license_for(40)]), is_heard: false)
  tab.click("Edit CPA")
  expect refusal(tab) == "Another tab has changed this license. Open it again to see what's saved."
  tab.click("Cancel")
  tab.click("Edit CPA")
  tab.type("Name", "Ohio CPA")
  tab.click("Save")
  expect subjects_of(tab, "Ohio CPA") == ["Any subject 0 of 40: 40 h left"]
}

test "a minimum can't be called “Any subject”, which only courses of that name would fill" {
  tab = open_with([license_for(8)], [course_of(8, ["Tax"])])
  tab.click("Edit CPA")
  tab.click("Add a minimum")
  tab.type("Subject 1", "any subject")
  tab.type("Hours for subject 1", "8")
  expect refusal(tab).starts_with("“any subject” can't be a minimum.")
  expect remaining(tab) == ["Complete"]
}

// The open form's title, and its buttons that remove something.
fn title_and_removals(tab: BrowserTab) -> Text {
  tab.texts(css("dialog h2, dialog button.danger")).join(", ")
}

test "each form has its own title and buttons, before and after another tab deletes its license" {
  (opener, before, after) = each(
    ("Add a license", "New license", "New license"),
    ("Edit Agent", "Edit license, Delete", "New license"),
    (
      "Edit CPA",
      "Edit license, Remove this cycle, Delete license",
      "New license, Remove this cycle",
    ),
    (
      "Edit CPA, Jan 1, 2025 to Dec 31, 2025",
      "Edit kept cycle, Remove this cycle",
      "Edit kept cycle, Remove this cycle",
    ),
    ("Start next cycle of CPA", "Next cycle", "Next cycle"),
  )
  cpa = license_with([year_of(2025, 10), year_of(2026, 10)])
  tab = open_with([cpa, license_with([year_of(2027, 10)], "Agent")])
  tab.click(opener)
  expect title_and_removals(tab) == before
  store_log(tab, saved_log([]))
  expect title_and_removals(tab) == after
}

test "a new subject that's typed twice is named as its second row has it" {
  tab = open_tab("/")
  start_license(tab)
  tab.type("Subject 1", "Law")
  tab.type("Hours for subject 1", "1")
  tab.click("Add a minimum")
  tab.type("Subject 2", " LAW ")
  expect refusal(tab) == "LAW is listed twice."
}
