# Interrupted Workday Clock

A one-tap client timer that remembers nested interruptions, and turns a fragmented day into time sheets under each client's rounding rule and time zone. It runs in the browser with no server, and keeps your time in that browser alone.

It's written in Stet, whose pages are experimental. This one has only been tried in Chromium.

    stet run --watch    # serves it at http://127.0.0.1:8080, and needs Node 22.15 or later
    stet prove          # proves the claims
    stet test           # runs the tests, and the page's need Chromium
    stet test --scripts # also prints PDFs and kills the browser, and needs Python 3.10 or later
    slow/kills.sh       # kills it after real minutes, and takes about seven
    stet release        # writes the site to site/dist

## Using it

A first visit shows a sample week to play with. **Start my own** clears it.

- **Tap a job** to start it.
- **Interrupt** puts it on hold and starts timing at once. Tap the job that the call is for, or name it later in the log. **Back** resumes whatever was underneath, however deep the pile is.
- **Power cut or missed tap** records something that began some minutes ago. Any entry can be corrected too. Both show who gains and loses time before you save.
- A late interruption or break that isn't over wipes out any interruption that began at or after its moment, so that isn't left on hold, even if it was named. A job that you started or resumed by its own button is still held.
- If the page was off for five minutes or more while the clock ran, it offers to remove that time, until you answer. Work that you record in part of that time is kept.
- **Whatever the book's size, a killed browser loses no more of what it knew about power cuts than a minute of check-ins.** Your answers outlast it, and so does what a correction took out of a question.
- **Restoring a backup drops all open questions about power cuts,** since the page can't know where its time was measured. If one is open, the confirmation says so. Cancel keeps them, undoing the restore brings them back, and Redo drops them again.
- **Your day** draws the interruptions, and where each client's midnight falls. **Time sheets** has worked and billed time side by side, by week or month, with a CSV for each client, and below those the statements.
- In a window of 1280 pixels or more, a sheet has a row of six columns for each day, and the log has a row for each entry. From 1024, a sheet has at least each day's jobs, worked time and billed time. A phone has cards, and a day's has just worked and billed.
- **A printed sheet shows every one of its days and jobs, and nothing covers them.** The first begins on the first page, and a later one on a new page unless it fits. A day is only split if it's taller than a page.
- Type a city for a client's time zone. **Only the cities that name a zone are found,** so Los Angeles is, and San Francisco isn't. When nothing matches, the page says so, and lists well-known zones from west to east, each with its time now. It picks none for you. A whole name is accepted as it's typed, and the line under the field gives its zone in full, with the time there. Check the region, since Victoria is Australia's and Cordoba is Argentina's. The line has no date, so it doesn't show that "Samoa" is taken as American Samoa, a whole day behind Samoa.
- The top bar has Undo, the keyboard shortcuts and backups. The shortcuts work on a Cyrillic layout too.
- While a change can't be saved, the page says so, and the browser asks before the tab is closed.

## By job

Under its days, a sheet has a row for each job with time in the period, even one that's archived or billed nothing. It's in the printout, and in no CSV or statement.

- **Each second worked on a sheet is in exactly one job's row.** The running job counts up to now, and unnamed time is on nobody's list.
- **The jobs' Billed adds up to the sheet's.** A day is still rounded once, under its own terms. Jobs that share a day share its bill, in proportion to the time that each worked that day. So 20m and 5m, rounded up to 30m, come to 24m and 6m.
- The job with the most time worked comes first, and a tie goes by the order in the client's form.
- It shows the record as it now stands, so an issued day counts with its adjustment, whether that's waiting or billed.
- **Renaming or archiving a job changes none of the figures.**

## Statements

A statement is what you sent a client. **Time sheets** lists each client's latest three, whichever period is shown, with a button that shows them all if there are more. The adjustments that are waiting always show.

- **Issuing.** You choose its last day, which must be over in the client's calendar and later than the previous statement's. It covers every day since that one, and the first covers all earlier time. You first see its rows and totals, and a warning of any unnamed time in its days. One with neither work nor adjustments is refused.
- **While a statement stands, its CSV is the same byte for byte,** whatever is corrected, renamed or changed.
- To print one, view it first. **A printed statement has nothing in it but that statement,** whether it shows or not. Any other dialog that's open is printed by itself too.
- **Issued days can still be corrected and named.** A correction's preview names each statement on whose days it changes a client's time. A day's adjustment is its whole present total, rounded once by the rule it was issued under, less all that statements have billed for it. One that isn't zero waits for the next statement, where it follows the ordinary days. It counts toward the billed total, which may be negative, and not toward the worked one.
- **A new zone or rule applies only to days that aren't issued.** Issued days keep their midnights. The next day begins where the last issued one ended, and no later day begins before that, so after a change of zone it may be long, short or empty. Each of a client's seconds is in exactly one of its days.
- The sheets, their CSVs, Your day and the log show the record as it now stands, each day under its own terms. A sheet marks each issued day with its statement's number.
- **Only a client's latest statement can be withdrawn.** Its days fall under the present terms, its adjustments wait again, and its number is reused. Undo covers issuing and withdrawing, and backups have the statements.

## The rules that it keeps

The rules are in site/src/rules, which has no vars or views. Those that need the browser's time zones are beside it, in calendar.stet, days.stet, timesheet.stet, statements.stet and entry_draft.stet. The state is in site/src/workday.stet, with the power cuts' in absences.stet, and the views are in site/src/views.

### Proved

These are about what the page works out, and not how it draws or prints that. They hold for every step that finishes. Those about days take the midnights as given: the browser is asked for them in the zone that each day is billed under.

**Time sheets**

- **No second belongs to two jobs,** counting the running one, after any taps and corrections, and even if the device's clock is set back.
- **A client is billed for all of its own seconds, and for nobody else's.** Each line of its sheet has just the seconds that its jobs had on that day, counting the running one. No day is there twice, and no second is left out.
- **Rounding is applied once, to a day's total,** by the rule that the day was issued under, or else the client's present one. So the number of fragments never changes a bill, a day's bill is less than one increment from its work, and a day with no work is billed nothing.
- **An entry that's split at midnights adds up exactly** to the original, however long or short the days are.
- **Each second on a sheet is in exactly one job's row, and the rows' Billed adds up to the sheet's.** A row has just its own job's seconds, and only that client's jobs with time have one. The most worked comes first, and a tie goes to the job that was added first.
- **A job is billed its share of each day's bill,** in proportion to its time, to within a second. It gets nothing for a day that it didn't work, no less than its time on a day that's rounded up, and no more on one that's rounded down.
- Billed hours, to a CSV's four places, add up to within 0.001 of their total for a month. For a statement of n rows, credits included, it's within (n + 1) / 30,000.

**Statements**

Issuing saves the midnights of a client's days, from its earliest work to the statement's last day. These rules cover the days that are saved so. That they do reach back to the earliest work is only tested, and so is noticing work that's later added before them.

- **What statements have billed for an issued day, plus its waiting adjustment, is that day's present total, rounded once by its own rule.** Adjustments are in date order, none is zero, and each has its day's zone.
- **Issuing adds one statement, and leaves the earlier ones as they were sent.** Afterward each of those days has been billed just its present total, rounded once. No recorded time changes, nor any other client.
- Withdrawing removes just the latest statement, and saving a client changes none.
- **Issued days keep their midnights,** through later statements, their withdrawal, any change of zone and any update of the browser. No other day reaches into them. So **a client's days never overlap,** if the browser has each zone's own midnights in order.

**Taps**

- **Starting a job, Interrupt, Pause, Back and Finish never change who has the time already worked.** That's by the device's clock, so if it's set back, the running job loses the difference.
- After each of those, the right work is running and on hold, as the rest of this README describes. Pause and Finish stop the clock, so nobody gains a second afterward. Back undoes an Interrupt or a Pause of running work, and leaves the pile as it was.
- Naming an interruption gives the job all of its seconds and its place on the pile, and changes nobody else's time.
- Interrupt records when the interruption began. Holding it, naming it, Back and corrections by hand never lose that or make it later. A job that's started by its own button isn't an interruption.

**Corrections**

- Adding, correcting or deleting a finished entry, or taking out a break, changes just the seconds that it covers or covered, and the same work goes on running.
- Correcting the running entry gives it all the time since its new start. Any time that it gives up goes to nobody.
- A late tap gives the time since its moment to whatever it starts, and leaves all earlier time alone. If it's marked as over, the clock and the pile then carry on as before.
- **A late tap that isn't over leaves on hold what the same tap would now,** in the same order. But a late interruption or break drops the interruptions that are known to have begun at or after its moment. Dropping them changes nobody's time, and Back still goes to work that has been running since before that moment.
- **A preview's gains and losses are what its correction does,** if it's saved in that same second. Each job or interruption whose total changes is listed once, by just that much. A preview is refused just when its correction would be.
- When a preview looks for statements to name, it looks at all the time that the correction can change.
- A typed time is only read as a moment at which the device's clock shows it. One that's left as it's shown stays the same second, even in an hour that comes twice. That supposes that the browser is consistent about the device's zone, and leaves out the last day of 9999.
- The entry form offers only jobs and interruptions that exist.

**Power cuts**

The page checks in while the clock runs, and notes the time. These rules are about the stretch of time that it then asks about, and say nothing of whose work is in it. Questions are kept apart from the recorded time.

- Five minutes or more since the noted time become a question. Checking in never drops a question about the past, and leaves none that covers the present second.
- **While work is running, a clock that jumps can't make the time before the last check-in look like a power cut.** The noted time is never before that check-in, or before the running work began.
- Leaving some work out of a question takes just those seconds from it. Work that spans the whole cut takes none.

**Saving**

The *book* is all that's saved of the clients, jobs, time and statements. It's *whole* if every client, job and interruption that it refers to is there.

- **A whole book reads back as it was saved,** and no other is read.
- Saving a client keeps a book whole. So do taps, namings and corrections, if the work that was picked is in it.
- Saving a client changes no recorded time and no other client's terms, and a refusal changes nothing. No job moves to another client, so long as the form lists only that client's jobs, as it does when it opens.

### Checked on every save

The book is whole. If a bug broke that, the change would fail with an error, and the saved book would stay as it was.

### Only tested

- That a midnight or a shown time is the true one. They come from the browser's time zones, so they're as up to date as the browser. With Stet's own tzdata in the browser's place, tests try every clock change from 1971 to 2040 in every zone, for the log's split of an entry too. Six clock changes are tried on the sheets in Chromium.
- Which days a week or a month has, a sheet's Jobs column and its totals, the CSV, and the warnings about unnamed time.
- That renaming or archiving a job changes no figure in "By job". The code that works them out is given no names, and a plain model checks them while jobs are renamed and archived. Also each row's name and "In hours", and that the client's form has its jobs in the order they were added.
- Which last days a statement accepts, which day a second is in, how far back its days reach, and which statements a preview names. Those, and each statement's rows and adjustments, are compared with a plain model after generated corrections, changes of terms, statements and withdrawals.
- A statement's totals, and that its CSV stays the same. It's written from the saved statement alone.
- That each button makes the tap that it names, and whether a tap on a job starts it or names the running interruption.
- Turning a form's fields into a correction. The entry form's is compared with tzdata on thousands of generated entries near clock changes, and on the same 20 each time in Chromium.
- That Save makes the correction that was previewed, give or take a tick of the clock. That it then follows the rule for its own kind of correction, which is compared with a list that has an owner for each second.
- When an interruption counts as having begun, if it was tapped late, or after a late Back, a late switch, or a finished entry that's added or corrected. The pile is compared with a plain model on generated taps and late taps. After generated corrections, an unnamed interruption that leaves it must have no time.
- That a power cut is noticed at all: when the page checks in, and that it notes no later time than it should. Also that starting the clock raises no question, and which work a correction leaves out of one.
- That a restore drops the questions, and that undoing it brings them back.
- What a killed browser still knows of power cuts. A script kills Chromium with books of up to 30,000 entries, and generated sessions that lose their latest stored text are compared with ones that don't. A real loss of power hasn't been tried.
- That a valid client is accepted, and saved as it was typed.
- The browser's storage and JSON parser, several tabs, backups, Undo, finding a zone, and all that the page draws.
- Printing. Scripts have Chromium print generated months and statements to PDF, on A4 and Letter, and read back all the text, where it is and whether it shows.

## Where the brief was silent

- Changing a client's zone or rule bills again all of its past days that aren't on a statement.
- A statement keeps the names that its client and jobs had, in its file's name too. One whose work is all rounded down to nothing, or whose adjustments cancel out, can still be issued.
- A statement keeps the midnights of its days, in case the browser's zones are updated. Days from before the client's earliest work are asked for in the first statement's zone, until a later one bills them.
- A preview names a statement if a client's total changes on one of its days, even where the bill doesn't. Moving time within a day, or between one client's jobs, changes no total. Delete, naming an interruption and removing a power cut still have no preview, and their adjustments show on Time sheets. What an entry's form previews is its Save, and not its Delete.
- In a CSV, a credit's "Billed" has a true minus sign, as in −0:30:00, since a spreadsheet may run a hyphen there as a formula. So add up "Billed hours", which is a plain -0.5000.
- A printout of Time sheets leaves out the statements.
- **Nothing says who gets the rounding of a day that jobs share.** In "By job" it goes by time worked, since rounding each job by itself would come to more or less than the client is billed. A share is in whole seconds, so a job's Billed needn't be a whole increment or minute. Odd seconds fall by the order in the client's form.
- A job's "In hours" is its own Billed to two places, so the rows can add up to a little more or less than the sheet's: up to 0.005 for each row, and for the total. Three jobs of 5m are 0.08 each, and 0.25 together.
- The button that shows all of a client's statements also goes back to the latest three, and so does leaving Time sheets.
- There are no rates or money.
- A rule rounds up, down or to the nearest 1 to 1440 minutes, and a half goes up. Rounding up bills a whole increment for a day of one second, so undo a stray tap.
- An interruption is billed to nobody until it's named, and the sheets warn of that. Tapping a job that's on hold resumes it, and doesn't give it the interruption.
- Switching jobs leaves the rest of the pile on hold. Finish clears it. A late tap acts on the pile as it is now, and doesn't bring back what has left it.
- **Where it's unclear when an interruption began, a late tap keeps it on hold,** so Back can still resume one with no time. That's so for any from a book or a backup that an earlier version of the page saved. If a correction or a late Back has given it another start, the earliest counts, and that includes an entry of the same job that's made to reach it. A late switch to the running call's job, from before it was running, makes it an ordinary job.
- Shortening an entry leaves a gap, and never stretches a neighbor. No correction reaches into the future, and the form won't lengthen an entry past a week, since that's likely a mistyped date.
- An entry's form is in the device's zone, and refuses a time that the clocks skipped. In an hour that comes twice, a time stays on the side of the change that it was on. A new entry takes the first of the two, unless the time that its form offered was in the second. The form doesn't show which of the two a time is in.
- The log's times of day, and "Power cut or missed tap", are to the minute.
- Weeks begin on Monday.
- A CSV's "Billed hours" has four decimal places, and the page's "In hours" has two. A half goes up. The total is worked out from the exact time, so **a month's rows can still add up to 0.001 hours more or less than its total,** which is 3.6 seconds. **A long statement's can be further off: up to (n + 1) / 30,000 hours for n rows,** counting its adjustments. For 365 rows that's 0.0122 hours, or 44 seconds. The h:mm:ss columns are exact.
- Clients and jobs are archived and never deleted. One that's running or on hold stays so until you leave it.
- A tab that was frozen catches up with the others within a second of waking. If it has missed a save, it refuses an edit in that second, and says so. A tap goes through unless its job has changed.
- A power cut is dated from the page's last check-in. Those are 15 seconds apart, or a minute in a hidden tab. A browser that's killed can lose a minute of them, so the offer can begin that much earlier, or be missed if the clock had only just started. Check-ins and questions are copied to IndexedDB, so in a browser that refuses that, a kill can lose more.
- Entries that were made while the device's clock was ahead stay on the sheets until they're corrected by hand, since the page can't know which clock was right. Nothing new is counted until the clock catches up, or they're corrected and Finish is tapped.
- If the device's clock is set back, the running job loses that much time at the next tap, and nothing says so.
- After the device's clock is set back, no power cut is noticed until it catches up, or until Pause or Finish.
- An entry that spans a whole power cut leaves its question open, so Remove would delete that entry's time in the cut.
- **A corrected entry that covers only part of a power cut counts as work there,** even if it was only shortened. So taking 20 seconds off the end of the entry that ran through a cut can answer nearly all of its question, and that time stays billed. The preview doesn't say so.
- Undo doesn't bring back a question, or a part of one, that was answered. After Remove and Undo, the time is billed again and nothing asks.
- **Issue doesn't warn of a power cut that's unanswered,** and bills its time. Answer the question first.
- **A backup doesn't carry questions about power cuts.** The time of one that's unanswered is billed wherever the backup is restored, and nothing asks.
- Undoing Finish, Pause or a restore gives the work that was running all the time since, even a night that the device slept through, and no power cut is offered for that.
- **A restore doesn't say which statements it drops.** Its confirmation counts only clients and entries, and gives no date. A statement that was issued since the backup is gone, so the next has its number and bills its days again.
- **Undo doesn't say what it undid.** One press too many can take back a statement that has been sent, though Withdraw asks first.
- A client that's added to the sample is part of the sample. Its time is saved, but no power cut is noticed, and **Start my own** deletes it, as it warns.
- Where the clocks go back across a midnight, the new day begins at the first of the two.
- Undo goes back 50 steps, until the page is reloaded or another tab saves. A backup is paused at the moment that it's made.

## Stet's parts

It uses the look, icons, extra/data_table, extra/undo, the file button of uploads, and the widgets dialog, toasts, tabs, menus, tooltips, shortcuts and combobox. These might have fit, and were left:

- extra/sortable, since the pile's order is a record of what happened, and a dragged job would get in the way of a one-tap one.
- extra/panes, since the clock needs just one width, and the two columns stack on a phone.
- extra/zoomable, since it would scale the day's labels and height along with its hours. The log has the entries that are too thin to tap.
- widgets/range_slider, since an entry is corrected to the second, and may cross a date.
