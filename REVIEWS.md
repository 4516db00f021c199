# Reviews

All five bugs below have since been fixed. The owner settled the thirteen questions by leaving the page as it is, and README.md gives each as a limit.

## January 8, 2027

Three bugs were found. None is in the billing arithmetic.

### What was tried

The built site was driven in Chromium 156, with the device in Kyiv and its clock set by the test. Printouts are Chromium's own PDFs, which were both read as text and looked at.

- Twelve random sessions of 26 steps: entries, breaks, statements, withdrawals, and changes among nine zones and 18 rules, in months with clock changes. About 290 sheets and statements all agreed with a separate model, as did each job's Worked and the sum of their Billed. No standing statement's CSV changed.
- Two tabs, a killed browser, full storage, a backup that's cut short, double clicks, shortcuts inside forms and menus, odd names and numbers, dates from the year 1 to 9999, and 320 pixels. Nothing went wrong.
- 30,000 entries, where no step took over 0.3 s, a statement of 730 rows, and a day of 350 entries.
- Printing, and power cuts that meet corrections, Undo and backups. That's where the bugs are.

### Bugs

Redwood is in Los Angeles and rounds up to 15 minutes. Alder is in London and rounds up to 30. It's January 4, 2027, and times are the device's.

#### 1. A statement that's printed to PDF has the other clients' time sheets in it

**Input.** Redwood's Portal has December 29 from 12:00 to 12:20. Alder's Booking has December 30 from 12:00 to 13:05. On Time sheets, go to the previous week, issue Redwood's statement 1, view it, and print to PDF.

**Right answer.** One page, with just that statement. README.md says that a statement is what you send a client, and that this is how to print one. Redwood mustn't learn who else she works for, on what, or for how long.

**What it did.** The PDF looks like the statement and a blank page. But the whole Time sheets screen is in the file, as text that doesn't show: "Alder", "Days in London, each rounded up in steps of 30 min", "Wed, Dec 30", "Booking (1h 05m)", "Billed 1h 30m", and Alder's list by job. It also names a third client that has no time at all. Anyone who extracts the PDF's text gets all that, and the sender sees none of it. With a full December of three clients shown, a statement of two pages came out as seven, and the five that look blank have the other two clients' months. Printing backgrounds makes no difference.

#### 2. A printed month loses its last day under "By job"

**Input.** Redwood's jobs are Patient portal, On-call support, Security audit, Meetings and Code review. Each has 50 minutes on all 23 weekdays of December 2026, starting at 11:00, 12:00, 13:00, 14:00 and 15:00. Alder's one job has 50 minutes from 16:00 on those days. In a window of 1366 by 768, show December on Time sheets, and print on A4.

**Right answer.** All 23 of Redwood's days, at 4h 15m each, which come to the sheet's 97h 45m. The list by job goes under them, with its heading, as the ticket asks.

**What it did.** The list by job is printed on top of the last days. December 31 can't be seen at all, December 30 is cut short, and the heading "By job" is hidden. The 22 days that show come to 93h 30m, under a total of 97h 45m, and nothing looks missing. On Letter paper, December 31's date and figures are hidden too.

Smaller months are damaged as well, once a sheet runs onto a second page. With three clients of two or three jobs each, Alder's December 31 was cut in half. With one job each, "By job" was hidden, and a page break went through the third client's name. In each A4 printout, the first page had only the tabs and the period bar.

#### 3. After a backup is restored, the page offers to remove the backup's real work as a power cut

**Input.** She carries on at a laptop during a power cut.

1. On the desktop, start Portal at 11:00, and download a backup at 11:04. The page goes off at 11:05.
2. On the laptop, restore that backup. Time Booking from 11:30 to 12:30, tap Finish, and download a backup.
3. At 13:00 open the page on the desktop, which rightly offers to remove 1h 55m. Restore the laptop's backup instead.

**Right answer.** No offer. The restore says that it replaces everything that's here, and in the restored record no clock ran unattended. README.md says that work which you record in part of a power cut is kept.

**What it did.** It says "This page was closed or asleep from 11:05 AM to 1:00 PM, and the clock kept counting", with "Remove 1h 00m" as its main button. That hour is Alder's Booking, though the notice names no job. The power did go then, so she has reason to press it, and that deletes the hour with no preview. Undo is only there until the page is reloaded.

### For the owner to decide

Each of these was seen, and could cost her or a client time. README.md already gives the first six.

- **Should Undo bring back a power cut's question?** After "Remove 2h 00m" and Undo, the two hours are billed again, and nothing asks. Likewise, add an hour of work inside the cut, undo it, and accept the offers that are left: that hour stays with the job that was running.
- **Should work that's entered for a whole power cut answer its question?** Take out a cut of 11:04 to 13:04 with a late tap, and the question goes. Add Booking for just those hours, and it comes back, offering to remove Booking's two hours.
- **Should a clock that's set back cost time without a warning?** Portal runs from 11:00 to 12:00, the device's clock goes back an hour, and she taps Booking. Portal's hour is gone, and nothing says so.
- **Should Delete have a preview?** For an hour on an issued day, the form with the Delete button says "No job's total changes", and names no statement. Delete then leaves a credit of 1h waiting.
- **Should the jobs' "In hours" add up to the sheet's?** The agency books by these. Three jobs of 5m are 0.08 each, under a total of 0.25.
- **Should the line under a typed zone give the date there?** "Samoa" is taken as Pacific/Samoa, which is American Samoa's, a whole day behind Samoa. The line gives that name and the time of day, which is the same in both, so nothing shows the mistake.
- **Should a backup carry an unanswered power cut?** Download one while "Remove 2h 00m" is on offer, and restore it in another browser. The two hours are billed there, and nothing asks.
- **Should undoing Finish the next morning count the night?** Finish at 17:04, let the device sleep with the page open, and press Undo at 9:00. Portal has run for 16 hours, and no power cut is offered.

## January 8, 2027, a second look

Two more bugs were found, both in what the page asks after the browser is killed. No kill lost an entry or a statement by itself. The program hasn't changed since the review above, so its three bugs are still open, and the numbers go on from them.

### What was tried

The built site was driven in Chromium 156, with the device in Kyiv. A power cut was a SIGKILL of the whole browser, which was then started again on the same profile with its clock set forward. The minutes just before each kill passed in real time.

- Kills with books of up to 30,000 entries, several kills in a row, and one just after issuing or correcting. That's where the bugs are.
- Ten random sessions of 32 steps: taps by key, late taps, sleeps, reloads, answers to power cuts, Undo and Redo, near clock changes and the new year. Every minute's owner agreed with a separate model.
- Double clicks and double taps on a job that moves under the pointer, shortcuts after a button loses the focus, times typed key by key, a menu of 45 jobs, and 26 typed zones. Nothing went wrong.
- The device's zone changing while the page is open, four other browser languages, storage that's denied or damaged, and the browser's Back button. Nothing went wrong, though unreadable data is only set aside, and the page has no way to get it out.
- Printing a statement of 261 days, in dark mode and from a phone, where no row was missing. Nine widths from 320 to 1920 pixels, where no figure was cut off.
- 40 clients and 300 jobs with 30,000 entries, and a statement that reaches back to 1977. Turning to a full month took a second, and the other steps under half of one.

### Bugs

The clients and the date are as above. Portal is Redwood's, and Booking is Alder's.

#### 4. With a large book, a power cut goes unnoticed, or its offer takes real work

**Input.** The book has 30,000 entries of eight minutes each, over two years.

1. Start the browser at 11:00 and open the page, with nothing running. Add an entry for Booking from 10:30 to 11:00.
2. Twenty seconds later, tap Portal, and leave the page open for five real minutes.
3. Kill the browser at 11:05:23, and open the page again at 13:00.

**Right answer.** An offer to remove about 1h 55m, from 11:05, which leaves Redwood billed 15m. That's what a book of 100 entries gives. README.md says that a killed browser can lose a minute of check-ins, so an offer is missed only "if the clock had only just started". The ticket expects 30,000 entries.

**What it did.** There's no offer and no warning. Portal has run for two hours, and **Redwood is billed 2h 00m for five minutes' work.**

If the first change is a tap, the offer comes, but begins too early. Tap Portal at 11:00 and Booking ten seconds later, and kill the browser at 11:05:12. The page says that it was off "from 11:00 AM", and Remove deletes all five minutes that she worked, on both jobs. With 10,000 entries and a kill after two minutes, the offer covered both of those. It's milder on a page that has been open for longer: after ten idle minutes and then four taps, two minutes apart, the offer began 1m 43s early.

#### 5. If the power goes again, the page offers to remove the work that she has just entered

**Input.** The book is new.

1. Start Portal at 11:00, and close the browser at 11:05. Open the page at 13:00, and it offers to remove 1h 55m.
2. Fifteen seconds later, add Booking from 11:30 to 12:30, for a call that she took during the cut. The offer rightly shrinks to 30m, from 12:30.
3. Thirty seconds after Save, kill the browser, as when the power comes back and fails again. Open the page at 13:03.

**Right answer.** Offers of 30m and 25m, on either side of Booking, which is what a kill after 90 seconds gives. The entry was saved, and README.md says that work which you record in part of a power cut is kept.

**What it did.** Booking's hour is in the log, but the offer is again "from 11:05 AM to 1:00 PM", with "Remove 1h 55m". Pressing that deletes Alder's hour, with no preview. The harm is bug 3's, but this needs no backup and no second device.

### For the owner to decide

Each of these was seen.

- **Should shortening an entry answer a power cut's question?** Portal starts at 11:00, and the page is off from 11:05 to 13:00:20, when she taps Booking. She tidies Portal's end to 13:00:00, and the preview says just "−20s". The offer to remove 1h 55m then disappears, and that time stays billed. Undo brings back an offer of only 20s. README.md counts the entry as work recorded in part of the cut.
- **Should Issue warn of an unanswered power cut?** Leave Portal running at 17:00 on December 31, and open the page on January 4. The statement's preview bills 90 hours, and doesn't say that nearly all of them are in question. It does warn of unnamed time. The offer is at the top of the page, behind the dialog.
- **Should a restore say which statements it drops?** Download a backup, issue statement 1, and restore. The question counts only clients and entries, and gives no date. Afterward Redwood has no statement, so the next one has the same number and bills the same days again.
- **Should Undo say what it undid?** Ctrl+Z takes back an issued statement with no message, though Withdraw asks first. So one press too many, after a wrong tap, can remove a statement that has been sent.
- **Should a client that's added to the sample be treated as real?** "Add client" works there, and its time is saved, but two hours with the page off raise no question. The only way out of the sample, "Start my own", deletes that client and its time, as it warns.
