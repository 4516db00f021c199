#!/usr/bin/env python3
"""What's in the PDF of a statement."""
from chromium import book_of, device, expect, kyiv
from pdf import pages_of, squeezed, text_of


def another_client_is_left_out(browser):
    browser.restore(book_of([
        ("Portal", kyiv("2026-12-29T12:00"), 20 * 60),
        ("Booking", kyiv("2026-12-30T12:00"), 65 * 60),
    ]))
    browser.click("Time sheets", "Previous week", "Issue statement 1 for Redwood", "Issue")
    browser.click("View statement 1 for Redwood")
    pages = pages_of(browser.print())
    text = text_of(sum(pages, []))
    expect([it for it in ["Alder", "Booking", "London", "Byjob"] if it in text], [], "given away")
    expect(len(pages), 1, "pages")
    assert squeezed("Statement 1 for Redwood") in text, text
    assert text.endswith(squeezed("Billed Dec 29, 2026 Los Angeles Portal (20m) 20m 30m")), text

    browser.click("Close")
    text = text_of(run for page in pages_of(browser.print()) for run in page if run.shows)
    for wanted in ["Redwood", "Portal (20m)", "Alder", "Booking (1h 05m)"]:
        assert squeezed(wanted) in text, text


with device() as browser:
    browser.start("2027-01-04T12:00")
    another_client_is_left_out(browser)
