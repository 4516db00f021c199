#!/usr/bin/env python3
"""How Time sheets falls onto paper."""
import re
from chromium import A4, LETTER, device, expect
from december import WEEKDAYS, Month
from pdf import pages_of


def show(browser, month):
    browser.restore(month.book())
    browser.click("Time sheets", "Month", "This month", "Previous month")


def what_shows(page):
    """From the top of the page down."""
    return [run.text for run in sorted(page, key=lambda run: (round(run.bottom), run.left)) if run.shows]


def a_full_month_keeps_its_last_day(browser, paper):
    pages = [what_shows(page) for page in pages_of(browser.print(paper))]
    wanted = r"Redwood|Alder|By job|97h 45m|4h 15m|1h 00m|19h 33m|23h 00m"
    found = [text for page in pages for text in page if re.fullmatch(wanted, text)]
    expect(
        found,
        ["Redwood", "97h 45m", *["4h 15m"] * 23, "By job", *["19h 33m"] * 5]
        + ["Alder", "23h 00m", *["1h 00m"] * 23, "By job", "23h 00m"],
        "the figures",
    )
    expect([int(day) for day in re.findall(r", Dec (\d+)", str(pages))], WEEKDAYS * 2, "the days")
    assert "Redwood" in pages[0], "the first sheet isn't on the first page"


with device() as browser:
    browser.start("2027-01-04T12:00")
    show(browser, Month.full())
    for paper in [A4, LETTER]:
        a_full_month_keeps_its_last_day(browser, paper)
