#!/usr/bin/env python3
"""How Time sheets falls onto paper."""
import collections
import random
import re
from chromium import A4, LETTER, device, expect
from december import FIVE_JOBS, WEEKDAYS, WINDOWS, Month, billed, length, listed, without_headings
from pdf import pages_of, text_of


def show(browser, month):
    browser.restore(month.book())
    browser.click("Time sheets", "Month", "This month", "Previous month")


def what_shows(page):
    """From the top of the page down."""
    return [run.text for run in sorted(page, key=lambda run: (round(run.bottom), run.left)) if run.shows]


def a_full_month_keeps_its_last_day(browser, paper):
    pages = [what_shows(page) for page in pages_of(browser.print(paper))]
    wanted = r"Redwood|Alder|By job|97h 45m|4h 15m|1h 00m|19h 33m|23h 00m"
    found = [text for page in pages for text in page if re.fullmatch(wanted, text)]
    expect(
        found,
        ["Redwood", "97h 45m", *["4h 15m"] * 23, "By job", *["19h 33m"] * 5]
        + ["Alder", "23h 00m", *["1h 00m"] * 23, "By job", "23h 00m"],
        "the figures",
    )
    expect([int(day) for day in re.findall(r", Dec (\d+)", str(pages))], WEEKDAYS * 2, "the days")
    assert "Redwood" in pages[0], "the first sheet isn't on the first page"


def parts_of(client, increment, days):
    """What a sheet has, from the top down."""
    yield f"{client} Days in"
    for day, jobs in days.items():
        yield f"Dec {day} {listed(jobs)} {len(jobs)} {length(50 * len(jobs))} {length(billed(jobs, increment))}"
    yield "By job"
    worked = collections.Counter(job for jobs in days.values() for job in jobs)
    for job in sorted(worked, key=lambda job: (-worked[job], [*FIVE_JOBS, "Booking"].index(job))):
        yield f"{job} {length(50 * worked[job])}"


def places_of(part, pages):
    """The page, the top and the bottom of each place that has the whole part."""
    for number, page in enumerate(pages):
        letters = [(letter, run) for run in page for letter in without_headings(run.text)]
        for found in re.finditer(re.escape(without_headings(part)), "".join(it for it, _ in letters)):
            runs = [run for _, run in letters[found.start():found.end()]]
            yield number, min(run.top for run in runs), max(run.bottom for run in runs)


def every_part_shows_whole_and_in_order(pdf, month):
    pages = pages_of(pdf)
    expect([run.text for page in pages for run in page if not run.shows], [], "covered or cut off")
    assert "backup" not in text_of(sum(pages, [])), "a toast is printed over the sheets"
    reached, used = (0, 0), []
    for part in [*parts_of("Redwood", 15, month.redwood), *parts_of("Alder", 30, month.alder)]:
        places = [place for place in places_of(part, pages) if place[:2] >= reached]
        assert places, f"{part!r} isn't whole on one page, under what comes before it"
        number, _, bottom = min(places)
        reached = (number, bottom)
        used.append(number)

    expect(used[:2], [0, 0], "the pages of the first sheet's heading and first day")
    expect(sorted(set(used)), list(range(len(pages))), "the pages that have any of a sheet")


with device() as browser:
    browser.start("2027-01-04T12:00")
    show(browser, Month.full())
    for paper in [A4, LETTER]:
        a_full_month_keeps_its_last_day(browser, paper)
        every_part_shows_whole_and_in_order(browser.print(paper), Month.full())

    for seed in range(15):
        print("seed", seed)
        month = Month.drawn(random.Random(seed))
        browser.resize(*WINDOWS[seed % len(WINDOWS)])
        show(browser, month)

        # Neither a toast nor how far the page is scrolled makes a difference.
        browser.choose_backup("damaged")
        browser.run(f"scrollTo(0, {seed * 200})")
        for paper in [A4, LETTER]:
            pdf = browser.print(paper, printBackground=seed % 2 == 0, landscape=seed % 3 == 0)
            every_part_shows_whole_and_in_order(pdf, month)
