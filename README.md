# Interrupted Workday Clock

This page is a timer for someone who is pulled between clients all day. You tap a job to start it, tap Interrupt when a call comes, and tap Back to resume whatever was underneath. The page gathers those fragments into each client's own calendar days, rounds each day once by that client's rule, and shows worked and billed time side by side.

It runs in the browser with no server, and keeps your time in that browser alone. It's written in Stet, whose pages are experimental, and it has only been tried in Chromium.

## Your first time sheet

You need Stet, and Node 22.15 or later. Run this in the project's folder, and open http://127.0.0.1:8080.

    stet run --watch

1. A first visit shows a sample week. Press **Start my own**, and then **Clear it**. The form for a new client opens.
2. Type `Redwood` for its name, `Los Angeles` for its time zone, and `Portal` for its job. Press **Another job**, and type `Calls`. Leave the rounding at up to 15 minutes, and press **Save**.
3. Tap **Portal**, and let it run for a minute.
4. A call comes, so tap **Interrupt**. Portal goes on hold. Tap **Calls** to say what the call is for, and let it run for a minute.
5. Tap **Back**, give Portal another minute, and tap **Finish**, which is the square button.
6. Open **Time sheets**. If it's another week in Los Angeles, as it is early on a Monday in Lviv, go there with the arrows.

Redwood's sheet has these figures. Your own seconds will differ a little, and the sheet will still bill 15m.

| | Worked | Billed | In hours |
|-|-|-|-|
| The whole sheet | 3m | 15m | 0.25 |
| Portal | 2m | 10m | 0.17 |
| Calls | 1m | 5m | 0.08 |

The three fragments were added up and then rounded once. Rounding each of them would have billed 45m.

From there, **Download CSV** saves the sheet. **Issue statement 1…** makes a *statement*, which is a fixed record of the days that you've billed. If you forget a tap, **Power cut or missed tap…** makes a *late tap* at an earlier moment. **Your day** draws the interruptions and each client's midnight, over a log in which you can correct any entry. The top bar has Undo, the keyboard shortcuts and backups.

## What is proved, and what is only tested

Stet's prover has shown that these hold for every input. [The rules](#the-rules) give them in full, and mark the others that are proved.

- No second belongs to two jobs.
- A client is billed for all of its own seconds, and for nobody else's.
- Each day's total is rounded once, so switching often never changes a bill.
- An entry that's split at midnights adds up exactly, and so do a sheet's jobs.
- Issuing a statement bills no day twice, and leaves the earlier statements as they were sent.
- A correction's preview gives its true gains and losses.

The proofs are about what the page works out, and not how it draws or prints that. They hold for every step that finishes. Those about days take the midnights as given, though it's proved that the browser is asked for them in the zone that each day is billed under.

One rule is also checked on every save: each client, job and interruption that the saved data refers to is there. If a bug broke that, the change would fail with an error, and what's saved would stay as it was.

The rest is only tested:

- **Midnights and shown times** come from the browser's time zones, so they're as up to date as the browser. With Stet's own tzdata in its place, tests try every clock change from 1971 to 2040 in every zone, for the log's split of an entry too. Six clock changes are tried on the sheets in Chromium.
- **On a sheet,** tests check which days a week or a month has, the Jobs column, the totals, the CSV, the warnings about unnamed time, and each job's name and "In hours".
- **Statements** are compared with a plain model after generated corrections, renamings, changes of terms and withdrawals. That covers their rows, which last days are accepted, which day a second is in, and which statements a preview names. Other tests check their totals and CSVs.
- **Buttons and forms** are tested to make the tap, correction or client that they show, give or take a tick of the clock. That each correction then follows the rule for its own kind is checked against a list with an owner for each second. The entry form is compared with tzdata on thousands of entries near clock changes, and on the same 20 each time in Chromium.
- **When an interruption began** is only tested after a late tap, or after a finished entry is added or corrected. What's on hold is compared with a plain model, and an unnamed interruption that's dropped must have no time.
- **Noticing a power cut at all** is only tested, as is which events shrink, drop and bring back its question. A script kills Chromium with up to 30,000 entries, and generated sessions that lose their latest stored text are compared with ones that don't. A real loss of power hasn't been tried.
- **Printing** is tested on generated months and statements, on A4 and Letter. Scripts read back all of each PDF's text, where it is and whether it shows.
- **Storage, the JSON parser, several tabs, backups, Undo, finding a zone and all that the page draws** have tests alone.

## The rules

A rule is proved only if it says so. The *book* is all that's saved of the clients, jobs, time and statements, and the *pile* is the work that's on hold.

### The clock

- *Proved:* No second belongs to two jobs, counting the running one, even if the device's clock is set back.
- *Proved:* Starting a job, Interrupt, Pause, Back and Finish never change who has the time already worked, by the device's clock.
- *Proved:* Interrupt puts the running work on hold and starts timing at once. Pause puts it on hold too. Back undoes either and leaves the pile as it was, however deep that is. Switching jobs leaves the rest of the pile on hold, and Finish clears it. After Pause or Finish, nobody gains a second.
- An interruption is billed to nobody until it's named, and the sheets warn of that. Tap the job that it's for, or name it later in the log. Tapping a job that's on hold resumes that job, and doesn't give it the interruption.
- *Proved:* Naming an interruption gives the job all of its seconds and its place on the pile, and changes nobody else's time.
- If the device's clock is set back, the running job loses that much time at the next tap, and nothing says so.
- Entries that were made while the device's clock was ahead stay on the sheets until they're corrected by hand, since the page can't know which clock was right. Nothing new is counted until the clock catches up, or they're corrected and Finish is tapped.
- The keyboard shortcuts work on a Cyrillic layout too.

### Late taps

- *Proved:* A late tap gives the time since its moment to whatever it starts, and leaves all earlier time alone. If it's marked as over, the clock and the pile then carry on as before.
- *Proved:* One that isn't over leaves on hold what the same tap would now, in the same order, so it brings back nothing that has left the pile. But a late interruption or break drops the interruptions, named or not, that are known to have begun at or after its moment. Dropping them changes nobody's time, and Back still goes to work that has been running since before that moment.
- *Proved:* Interrupt records when the interruption began. Holding it, naming it, Back and corrections by hand never lose that or make it later. A job that's started or resumed by its own button isn't an interruption, so it stays on hold.
- If a correction or a late Back has given an interruption another start, the earliest counts. That includes an entry of the same job that's made to reach it. A late switch to the running call's job, from before it was running, makes it an ordinary job.
- Where it's unclear when an interruption began, a late tap keeps it on hold, so Back can resume one with no time. That's so for any from a book or a backup that an earlier version of the page saved.
- Late taps, and the log's times of day, are to the minute.

### Corrections

- *Proved:* Adding, correcting or deleting a finished entry, or taking out a break, changes just the seconds that it covers or covered, and the same work goes on running. So shortening an entry leaves a gap, and never stretches a neighbor.
- *Proved:* Correcting the running entry gives it all the time since its new start. Any time that it gives up goes to nobody.
- No correction reaches into the future, and the form won't lengthen an entry past a week, since that's likely a mistyped date.
- A late tap's form and an entry's show who gains and loses time before you save. Delete, naming an interruption and removing a power cut have no preview, so what an entry's form previews is its Save.
- *Proved:* A preview's gains and losses are what its correction does, if it's saved in that same second. Each job or interruption whose total changes is listed once, by just that much. A preview is refused just when its correction would be.
- *Proved:* The entry form offers only jobs and interruptions that exist.
- *Proved:* A typed time is only read as a moment at which the device's clock shows it. One that's left as it's shown stays the same second, even in an hour that comes twice. That supposes that the browser is consistent about the device's zone, and leaves out the last day of 9999.
- The form is in the device's zone, and refuses a time that the clocks skipped. In an hour that comes twice, a changed time stays on the side of the change that it was on. A new entry takes the first of the two, unless the time that its form offered was in the second. The form doesn't show which of the two a time is in.

### Power cuts

While the clock runs, the page *checks in* and notes the time. If it then finds that it has been off, it opens a *question*, and offers to remove that time until you answer. Questions are kept apart from the book, and say nothing of whose work is in their time.

**What opens a question**

- *Proved:* Five minutes or more since the noted time become a question. Checking in never drops a question about the past, and leaves none that covers the present second.
- *Proved:* While work is running, a clock that jumps can't make the time before the last check-in look like a power cut. The noted time is never before that check-in, or before the running work began.
- Check-ins are 15 seconds apart, or a minute in a hidden tab.
- Whatever the book's size, a killed browser loses no more than a minute of check-ins. So the offer can begin that much earlier, or be missed if the clock had only just started. Your answers outlast a kill, and so does what a correction took out of a question. That relies on a copy in IndexedDB, so a browser that refuses that can lose more.
- No cut is noticed in the sample. After the device's clock is set back, none is noticed until it catches up, or until Pause or Finish.
- Undoing Finish, Pause or a restore gives the work that was running all the time since, even a night that the device slept through, and opens no question about that.

**What shrinks one**

- Work that you record in part of a cut is left out of its question, so Remove keeps it.
- *Proved:* Leaving some work out takes just those seconds from a question. Work that spans the whole cut takes none, so Remove would delete that work's time in the cut.
- **A corrected entry that covers only part of a cut counts as work there,** even if it was only shortened. So taking 20 seconds off the end of the entry that ran through a cut can answer nearly all of its question, and that time stays billed. The preview doesn't say so.

**What drops one, and what brings it back**

- Either answer drops a question. Undo doesn't bring back one that was answered, or a part that work was recorded in. After Remove and Undo, the time is billed again and nothing asks.
- A question isn't asked while none of its time is counted, as after a late break that covers it. Undoing that break has it asked again, until it's forgotten. That happens at midnight, or at a change with nothing to undo or redo, unless a later question still has time in it.
- Restoring a backup drops all open questions, since the page can't know where the backup's time was measured. If one is being asked, the confirmation says so, and Cancel keeps them. Undoing the restore brings them back, and Redo drops them again.

**While one is open**

- **Issue doesn't warn of it,** and bills its time. Answer the question first.
- **A backup doesn't carry it.** Its time is billed wherever the backup is restored, and nothing asks.

### Clients and their zones

- A client's *terms* are its time zone and its rule. A rule rounds up, down or to the nearest 1 to 1440 minutes, and a half goes up. Rounding up bills a whole increment for a day of one second, so undo a stray tap. There are no rates or money.
- Type a city for the zone. **Only the cities that name a zone are found,** so Los Angeles is, and San Francisco isn't. When nothing matches, the page says so, and lists well-known zones from west to east, each with its time now. It picks none for you.
- A whole name is accepted as it's typed, and the line under the field gives its zone in full, with the time there. Check the region, since Victoria is Australia's and Cordoba is Argentina's. The line has no date, so it doesn't show that "Samoa" is taken as American Samoa, a whole day behind Samoa.
- New terms apply to all the days that aren't on a statement, including past ones. The next day begins where the last issued one ended, and no later day begins before that, so after a change of zone it may be long, short or empty. Each of a client's seconds is in exactly one of its days.
- *Proved:* Saving a client changes no recorded time, no statement and no other client's terms, and a refusal changes nothing. No job moves to another client, so long as the form lists only that client's jobs, as it does when it opens.
- Clients and jobs are archived and never deleted. One that's running or on hold stays so until you leave it.
- A client that's added to the sample is part of the sample. Its time is saved, but **Start my own** deletes it, as it warns.

### Time sheets

- A sheet is of a week, which begins on Monday, or of a month. Where the clocks go back across a midnight, the new day begins at the first of the two.
- The sheets, their CSVs, their lists by job, Your day and the log all show the record as it now stands, each day under its own terms. So an issued day counts with its adjustment, whether that's waiting or billed. A sheet marks it with its statement's number.
- *Proved:* Each line of a sheet has just the seconds that the client's jobs had on that day, counting the running one. No day is there twice, and no second is left out.
- *Proved:* A day's total is rounded once, by the rule that the day was issued under, or else the client's present one. So the number of fragments never changes a bill, a day's bill is less than one increment from its work, and a day with no work is billed nothing.
- *Proved:* An entry that's split at midnights adds up exactly to the original, however long or short the days are. Given the same days, the log splits it as a bill does.
- In a window of 1280 pixels or more, a sheet has a row of six columns for each day, and the log has a row for each entry. From 1024, a sheet has at least each day's jobs, worked time and billed time. A phone has cards, and a day's has just worked and billed.

### By job

- Under its days, a sheet has a row for each job with time in the period, even one that's archived or billed nothing. That list is in the printout, and in no CSV or statement. Renaming or archiving a job changes none of its figures.
- *Proved:* Each second on a sheet is in exactly one job's row, and the rows' Billed adds up to the sheet's. A row has just its own job's seconds, and only that client's jobs with time have one. The most worked comes first, and a tie goes to the job that was added first.
- *Proved:* Jobs that share a day share its bill in proportion to their time, to within a second. A job gets nothing for a day that it didn't work, no less than its time on a day that's rounded up, and no more on one that's rounded down.
- So 20m and 5m, rounded up to 30m, come to 24m and 6m. Rounding each job by itself would come to more or less than the client is billed. A share is in whole seconds, so it needn't be a whole increment or minute, and odd seconds fall by the order in the client's form, which has the jobs as they were added.

### Statements

Time sheets lists each client's latest three statements, whichever period is shown. If there are more, a button shows them all, until it's pressed again or you leave Time sheets. Waiting adjustments always show.

- **To issue one,** choose its last day, which must be over in the client's calendar and later than the previous statement's. It covers every day since that one, and the first covers all earlier time. You first see its rows and totals, and a warning of any unnamed time in its days.
- One with neither work nor adjustments is refused. One whose work is all rounded down to nothing, or whose adjustments cancel out, can be issued.
- While a statement stands, its CSV is the same byte for byte, whatever is corrected, renamed or changed. It keeps the names that its client and jobs had, in its file's name too.
- Issued days can still be corrected and named. A day's *adjustment* is its whole present total, rounded once by the rule it was issued under, less all that statements have billed for it. One that isn't zero waits for the next statement, where it follows the ordinary days. It counts toward the billed total, which may be negative, and not toward the worked one.
- A correction's preview names each statement with a day on which a client's total changes, even where the bill doesn't. Moving time within a day, or between one client's jobs, changes no total. It's proved that the preview looks at all the time that the correction can change.
- **Only a client's latest statement can be withdrawn,** and it's proved that withdrawing removes just that one. Its days fall under the present terms, its adjustments wait again, and its number is reused.

Issuing saves the midnights of a client's days, from its earliest work to the statement's last day. Days from before that are asked for in the first statement's zone, until a later one bills them. The proofs below cover the days that are saved. That those reach back to the earliest work is only tested, and so is noticing work that's later added before them.

- *Proved:* What statements have billed for an issued day, plus its waiting adjustment, is that day's present total, rounded once by its own rule. Adjustments are in date order, none is zero, and each has its day's zone.
- *Proved:* Issuing adds one statement, and leaves the earlier ones as they were sent. Afterward each of those days has been billed just its present total, rounded once. No recorded time changes, nor any other client.
- *Proved:* Issued days keep their midnights, through later statements, their withdrawal, any change of zone and any update of the browser. No other day reaches into them. So a client's days never overlap, if the browser has each zone's own midnights in order.

### Hours and CSVs

- A CSV's "Billed hours" has four decimal places, and the page's "In hours" has two. A half goes up, and a total is worked out from the exact time. The h:mm:ss columns are exact.
- *Proved:* To a CSV's four places, a month's billed hours add up to within 0.001 of their total, which is 3.6 seconds. For a statement of n rows, counting its adjustments, it's within (n + 1) / 30,000. For 365 rows that's 0.0122 hours, or 44 seconds.
- A job's "In hours" is its own Billed to two places, so the rows can add up to a little more or less than the sheet's: up to 0.005 for each row, and for the total. Three jobs of 5m are 0.08 each, and 0.25 together.
- In a CSV, a credit's "Billed" has a true minus sign, as in −0:30:00, since a spreadsheet may run a hyphen there as a formula. So add up "Billed hours", which is a plain -0.5000.

### Printing

- A printed sheet shows every one of its days and jobs, and nothing covers them. The first begins on the first page, and a later one on a new page unless it fits. A day is only split if it's taller than a page.
- A printout of Time sheets leaves out the statements. To print one, view it first. The file then has nothing in it but that statement, whether it shows or not. Any other dialog that's open is printed by itself too.

### Saving, Undo and backups

- *Proved:* A book is *whole* if every client, job and interruption that it refers to is there. A whole book reads back as it was saved, and no other is read. Saving a client keeps a book whole, and so do taps, namings and corrections, if the work that was picked is in it.
- While a change can't be saved, the page says so, and the browser asks before the tab is closed.
- A tab that was frozen catches up with the others within a second of waking. If it has missed a save, it refuses an edit in that second, and says so. A tap goes through unless its job has changed.
- Undo goes back 50 steps, until the page is reloaded or another tab saves. It covers issuing and withdrawing, and **it doesn't say what it undid.** So one press too many can take back a statement that has been sent, though Withdraw asks first.
- A backup has the statements, and is paused at the moment that it's made.
- **A restore doesn't say which statements it drops.** Its confirmation counts only clients and entries, and gives no date. A statement that was issued since the backup is gone, so the next has its number and bills its days again.

## For programmers

    stet prove          # proves the claims
    stet test           # runs the tests, and the page's need Chromium
    stet test --scripts # also prints PDFs and kills the browser, and needs Python 3.10 or later
    slow/kills.sh       # kills it after real minutes, and takes about seven
    stet release        # writes the site to site/dist

The code is in site/src. The plain rules are in rules/, which has no vars or views, and those that need the browser's time zones are beside that folder. Only workday.stet and power_cuts.stet save anything, and the views are in views/.

| To find | Read |
|-|-|
| The book, the time, Undo, and the path that every change takes | workday.stet |
| What opens, shrinks, drops and brings back a question | power_cuts.stet, which uses rules/questions.stet |
| What's running and on hold | rules/tracker.stet |
| Taps, late taps and corrections | a file for each in rules/tracker/ |
| When an interruption began | rules/activity.stet |
| A correction's preview, and the entry form's fields | rules/correction.stet and entry_draft.stet |
| Weeks and months, and when a client's days begin | period.stet and days.stet, which makes a `DayRun` |
| Billing a run of days | `Book.bill` in rules/book.stet, which uses rules/billing.stet |
| Time sheets, their lists by job, and unnamed time | timesheet.stet, rules/by_job.stet and unnamed.stet |
| Statements and adjustments | statements.stet and rules/ledger.stet |
| The CSVs | bill_csv.stet |
| What's saved, and what a backup has | rules/saved.stet |
| The widths at which tables become cards | layout.stet |
| Printing | site/print.css |
| What the tests share | helpers.tests for the page, and redwood.tests for Redwood's books and statements |

Of Stet's parts, the page uses the look, icons, extra/data_table, extra/undo, the file button of uploads, and the widgets dialog, toasts, tabs, menus, tooltips, shortcuts and combobox. Four others might have fit:

- extra/sortable was left, since the pile's order is a record of what happened, and a dragged job would get in the way of a one-tap one.
- extra/panes was left, since the clock needs just one width, and the two columns stack on a phone.
- extra/zoomable was left, since it would scale the day's labels and height along with its hours. The log has the entries that are too thin to tap.
- widgets/range_slider was left, since an entry is corrected to the second, and may cross a date.
