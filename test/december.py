"""Books of December 2026 to print. Each job has 50 minutes on each day that it's worked."""
import datetime
import re
from chromium import book_of, kyiv

WEEKDAYS = [day for day in range(1, 32) if datetime.date(2026, 12, day).weekday() < 5]
FIVE_JOBS = ["Patient portal", "On-call support", "Security audit", "Meetings", "Code review"]
WINDOWS = [(1366, 768), (1920, 1080), (1024, 600), (800, 600), (390, 800)]


def length(minutes):
    return f"{minutes // 60}h {minutes % 60:02}m" if minutes >= 60 else f"{minutes}m"


class Month:
    """`redwood` and `alder` give each day's jobs, for the days that the client has any."""

    def __init__(self, redwood, alder_days):
        self.redwood, self.alder = redwood, {day: ["Booking"] for day in alder_days}

    @staticmethod
    def full():
        return Month({day: FIVE_JOBS for day in WEEKDAYS}, WEEKDAYS)

    @staticmethod
    def drawn(random):
        def days():
            return sorted(random.sample(range(1, 32), random.randint(1, 31)))

        def jobs():
            return sorted(random.sample(FIVE_JOBS, random.randint(1, most)), key=FIVE_JOBS.index)

        most = random.randint(1, 5)
        return Month({day: jobs() for day in days()}, days())

    def book(self):
        hours = {job: 11 + i for i, job in enumerate([*FIVE_JOBS, "Booking"])}
        return book_of([
            (job, kyiv(f"2026-12-{day:02}T{hours[job]}:00"), 50 * 60)
            for days in (self.redwood, self.alder) for day, jobs in days.items() for job in jobs
        ], FIVE_JOBS)


def billed(jobs, increment):
    """A day's minutes, rounded up."""
    return -(-50 * len(jobs) // increment) * increment


def listed(jobs):
    return ", ".join(f"{job} (50m)" for job in jobs)


def without_headings(text):
    """Or spaces. A table has its headings on each page, and a card has its own."""
    return re.sub("Theirday|Timezone|Jobs|Fragments|Worked|Billed|Rounding", "", re.sub(r"\s", "", text))
