#!/usr/bin/env python3
"""What's in the PDF of a statement."""
import random
from chromium import A4, LETTER, book_of, device, expect, kyiv
from december import WINDOWS, Month, billed, length, listed, without_headings
from pdf import pages_of, squeezed, text_of


def another_client_is_left_out(browser):
    browser.restore(book_of([
        ("Portal", kyiv("2026-12-29T12:00"), 20 * 60),
        ("Booking", kyiv("2026-12-30T12:00"), 65 * 60),
    ]))
    browser.click("Time sheets", "Previous week", "Issue statement 1 for Redwood", "Issue")
    browser.click("View statement 1 for Redwood")
    pages = pages_of(browser.print())
    text = text_of(sum(pages, []))
    expect([it for it in ["Alder", "Booking", "London", "Byjob"] if it in text], [], "given away")
    expect(len(pages), 1, "pages")
    assert squeezed("Statement 1 for Redwood") in text, text
    assert text.endswith(squeezed("Billed Dec 29, 2026 Los Angeles Portal (20m) 20m 30m")), text

    browser.click("Close")
    text = text_of(run for page in pages_of(browser.print()) for run in page if run.shows)
    for wanted in ["Redwood", "Portal (20m)", "Alder", "Booking (1h 05m)"]:
        assert squeezed(wanted) in text, text


def a_preview_prints_by_itself(browser):
    browser.restore(book_of([
        ("Portal", kyiv("2026-12-29T12:00"), 20 * 60),
        ("Portal", kyiv("2026-12-30T12:00"), 65 * 60),
        ("Booking", kyiv("2026-12-30T14:00"), 10 * 60),
        ("Portal", kyiv("2026-12-31T12:00"), 5 * 60),
    ]))
    browser.click("Time sheets", "This week", "Previous week", "Issue statement 1 for Redwood")
    pages = pages_of(browser.print())
    text = text_of(sum(pages, []))
    expect([it for it in ["Alder", "Booking", "Byjob"] if it in text], [], "given away")
    expect(len(pages), 1, "pages")
    shown = text_of(run for run in pages[0] if run.shows)
    assert squeezed("Worked 1h 30m Billed 2h 00m") in shown, shown
    assert shown.endswith(squeezed("""
        Billed
        Dec 29, 2026 Los Angeles Portal (20m) 20m 30m
        Dec 30, 2026 Los Angeles Portal (1h 05m) 1h 05m 1h 15m
        Dec 31, 2026 Los Angeles Portal (5m) 5m 15m
    """)), shown


def text_of_statement(client, city, increment, days):
    worked = sum(50 * len(jobs) for jobs in days.values())
    total = sum(billed(jobs, increment) for jobs in days.values())
    return f"""
        Statement 1 for {client}
        Through Dec 31, 2026: {len(days)} day{"s" * (len(days) > 1)} of work and 0 adjustments.
        Days in {city}, each rounded up in steps of {increment} min.
        Worked {length(worked)} Billed {length(total)} In hours {total / 60:.2f}
    """ + "".join(
        f"Dec {day}, 2026 {city} {listed(jobs)} {length(50 * len(jobs))} {length(billed(jobs, increment))}"
        for day, jobs in days.items()
    )


def expect_just_the_statement(pdf, wanted):
    pages = pages_of(pdf)
    expect(without_headings(text_of(sum(pages, []))), without_headings(wanted), "the PDF's text")
    expect([run.text for page in pages for run in page if not run.shows], [], "hidden")
    assert all(without_headings(text_of(page)) for page in pages), "a page is blank"


def a_statement_is_all_that_prints(browser, month, window, papers, **options):
    browser.resize(*window)
    browser.restore(month.book())
    browser.click("Time sheets", "Month", "This month", "Previous month")
    for terms in [("Redwood", "Los Angeles", 15, month.redwood), ("Alder", "London", 30, month.alder)]:
        browser.click(f"Issue statement 1 for {terms[0]}", "Issue")

        # A toast is no part of the statement either.
        browser.choose_backup("damaged")
        browser.click(f"View statement 1 for {terms[0]}")
        for paper in papers:
            expect_just_the_statement(browser.print(paper, **options), text_of_statement(*terms))
        browser.click("Close")


with device() as browser:
    browser.start("2027-01-04T12:00")
    a_statement_is_all_that_prints(browser, Month.full(), WINDOWS[0], [A4, LETTER])
    for seed, window in enumerate(WINDOWS[2:]):
        print("seed", seed)
        a_statement_is_all_that_prints(
            browser, Month.drawn(random.Random(seed)), window, [A4, LETTER],
            printBackground=seed % 2 == 0, landscape=seed == 1,
        )

with device() as browser:
    browser.start("2027-01-04T12:00")
    another_client_is_left_out(browser)
    a_preview_prints_by_itself(browser)
