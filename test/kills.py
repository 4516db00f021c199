#!/usr/bin/env python3
"""What the page asks after the whole browser is killed. slow/kills.sh runs this in real time."""
import concurrent.futures
import os
import re
import time
from chromium import address, book_of, device, expect, kyiv

DAY = "2027-01-04T"


def start_with(browser, entries):
    """Starts at 11:00, with a book that was saved earlier. It's spread over 2025 and 2026."""
    first = kyiv("2025-01-01T12:00")
    browser.start(DAY + "09:00")
    browser.restore(book_of([(["Portal", "Booking"][i % 2], first + i * 2100, 480) for i in range(entries)]))
    time.sleep(2)
    browser.quit()
    browser.start(DAY + "11:00")


def add_booking(browser, start, end):
    browser.click("Add entry")
    browser.type("Spent on", "Booking · Alder")
    browser.type("Began", DAY + start)
    browser.type("Ended", DAY + end)
    browser.click("Save")


def cut_power(browser, start, end):
    # Even on a machine that's too slow to keep to the times, the last step isn't killed halfway.
    time.sleep(3)
    browser.wait_until(DAY + start)
    browser.kill()
    browser.start(DAY + end)

    # What a kill took comes back a moment after the page opens.
    time.sleep(4)


def offer(browser):
    """Waits for a question, and returns the two times that it's about."""
    browser.wait_for("document.querySelector('.question')")
    return re.findall(r"\d+:\d+ [AP]M", str(browser.texts(".question p")))


def log_of(browser):
    return list(zip(browser.texts(".log .job strong"), browser.texts(".log .length")))


def remove(browser):
    browser.click(browser.texts(".question .primary")[0])


def billed_today(browser):
    browser.click("Time sheets")
    return dict(zip(browser.texts(".sheet h3"), browser.texts(".days .billed")))


def a_large_book_notices_a_cut(browser):
    start_with(browser, 30_000)
    add_booking(browser, "10:30", "11:00")
    browser.wait_until(DAY + "11:00:20")
    browser.click("Portal")
    cut_power(browser, "11:05:23", "13:00")
    assert offer(browser) in (["11:04 AM", "1:00 PM"], ["11:05 AM", "1:00 PM"]), offer(browser)
    remove(browser)
    expect(log_of(browser)[-1], ("Booking", "30m"), "the entry that was added")
    expect(billed_today(browser), {"Redwood": "15m", "Alder": "30m"}, "billed")


def a_large_book_keeps_the_work_before_a_cut(browser):
    start_with(browser, 30_000)
    browser.click("Portal")
    browser.wait_until(DAY + "11:00:10")
    browser.click("Booking")
    portal = log_of(browser)[-1]
    cut_power(browser, "11:05:12", "13:00")
    assert offer(browser) in (["11:04 AM", "1:00 PM"], ["11:05 AM", "1:00 PM"]), offer(browser)
    remove(browser)
    expect(log_of(browser)[-1], portal, "Portal's seconds")
    expect(billed_today(browser), {"Redwood": "15m", "Alder": "30m"}, "billed")


def back_from_a_cut(browser):
    start_with(browser, 0)
    browser.click("Portal")
    browser.wait_until(DAY + "11:05:10")
    browser.quit()
    browser.start(DAY + "13:00")
    browser.wait_until(DAY + "13:00:15")


def work_that_was_entered_outlasts_another_cut(browser):
    back_from_a_cut(browser)
    add_booking(browser, "11:30", "12:30")
    cut_power(browser, "13:00:45", "13:03")
    for wanted in [["12:30 PM", "1:00 PM"], ["11:05 AM", "11:30 AM"]]:
        expect(offer(browser), wanted, "the offer")
        remove(browser)
    expect(browser.texts(".question"), [], "the offer")
    expect(
        browser.texts(".log .times"),
        ["1:00 PM – now", "11:30 AM – 12:30 PM", "11:00 AM – 11:05 AM"],
        "the log",
    )


def an_answer_outlasts_another_cut(browser):
    back_from_a_cut(browser)
    browser.click("I was working")
    cut_power(browser, "13:00:45", "13:03")
    expect(browser.texts(".question"), [], "the offer")


def a_large_book_outlasts_two_kills_in_a_row(browser):
    start_with(browser, 30_000)
    add_booking(browser, "10:30", "11:00")
    browser.wait_until(DAY + "11:00:20")
    browser.click("Portal")
    cut_power(browser, "11:05:23", "13:00")
    add_booking(browser, "11:30", "12:30")
    cut_power(browser, "13:00:45", "13:03")
    for wanted in [["12:30 PM", "1:00 PM"], ["11:05 AM", "11:30 AM"]]:
        expect(offer(browser), wanted, "the offer")
        remove(browser)
    expect(billed_today(browser), {"Redwood": "15m", "Alder": "1h 30m"}, "billed")


def run(case):
    with device() as browser:
        case(browser)


CASES = [
    a_large_book_notices_a_cut,
    a_large_book_keeps_the_work_before_a_cut,
    work_that_was_entered_outlasts_another_cut,
    an_answer_outlasts_another_cut,
]

# Even with its minutes skipped, this one takes over a minute, so it's left to slow/kills.sh.
if os.environ.get("REAL_TIME"):
    CASES.append(a_large_book_outlasts_two_kills_in_a_row)

address()
with concurrent.futures.ThreadPoolExecutor(len(CASES)) as pool:
    list(pool.map(run, CASES))
