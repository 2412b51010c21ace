#!/usr/bin/env python3
"""Moves the built page's clock from Dec 31 to Jan 8, as when a laptop wakes.

A page test's clock can't jump, so site/src/today.tests only lets a day end.
"""
import time
from chromium import course, license, open_page

ENDED_SHORT = "Agent ended 8 h short on Dec 31, 2026. Log any courses you left out, or ask its board."


def restore_agent(tab):
    tab.restore([license("Agent", "2026-12-31", 20)], [course("Update", "2026-06-01", 12)])
    assert tab.texts(".remaining strong") == ["8 h to go"]


def jump_to(tab, day):
    tab.evaluate(f"setNoon('{day}')")
    time.sleep(5)


def fill_in_leases(tab):
    tab.click("Log a course")
    tab.type("Title", "Leases")
    tab.type("Credit hours", "8")


def expect_saved_on_january_8(tab):
    tab.click("Save")
    tab.wait_for("!document.forms.length")
    assert tab.texts("#courses tbody tr > :nth-child(2)") == ["Jan 8, 2027", "Jun 1, 2026"]
    assert tab.texts("main .alert") == [ENDED_SHORT]


def a_new_form_has_the_new_date(tab):
    restore_agent(tab)
    jump_to(tab, "2027-01-08")
    fill_in_leases(tab)
    assert tab.value("Finished on") == "2027-01-08", tab.value("Finished on")
    assert tab.texts(".remaining strong") == ["8 h short"]
    expect_saved_on_january_8(tab)


def an_open_form_keeps_its_date_and_save_goes_by_the_clock(tab):
    restore_agent(tab)
    fill_in_leases(tab)
    jump_to(tab, "2027-01-08")
    assert tab.value("Finished on") == "2026-12-31"
    tab.type("Finished on", "2027-01-09")
    tab.click("Save")
    assert tab.texts("form .alert") == ["That day hasn't come. Log the course once you've taken it."]
    assert tab.texts(".remaining strong") == ["8 h short"]
    tab.type("Finished on", "2027-01-08")
    expect_saved_on_january_8(tab)


def a_day_is_refused_once_the_clock_is_put_back(tab):
    restore_agent(tab)
    fill_in_leases(tab)
    jump_to(tab, "2026-12-30")
    tab.click("Save")
    assert tab.texts("form .alert") == ["That day hasn't come. Log the course once you've taken it."]


for check in [
    a_new_form_has_the_new_date,
    an_open_form_keeps_its_date_and_save_goes_by_the_clock,
    a_day_is_refused_once_the_clock_is_put_back,
]:
    with open_page("2026-12-31") as tab:
        check(tab)
