/* All of the page's own rules for paper. If a dialog is open, that's printed by itself. Otherwise
   it's the screen that's shown, without the clock.

   Stet's look already hides toasts and unframes a dialog, and data_table has a table fit the paper.
   The views' sheets come after this one, so a rule begins with `body` in order to outrank theirs.
   test/printed_sheets.py and test/printed_statement.py read the result back from PDFs. */
@media print {
  /* An open dialog. Whatever it only covers is still in a PDF's text. So all that's beside it goes,
     at every level, and what's around it has no box. */
  :has(~ dialog[open], ~ * dialog[open]),
  :is(dialog[open], :has(dialog[open])) ~ * { display: none !important }
  body :has(dialog[open]) { display: contents !important }
  body dialog.statement footer { display: none }

  /* What a screen leaves out. The time sheets are of the period alone, and a statement is printed
     from its dialog. */
  body :is(.app > .top, .controls, .statements:not(:has(dialog))) { display: none }

  /* A grid leaves no room for the headings that a table repeats on each page, so whatever comes
     next is printed over its last rows. So each grid around a table becomes a block, with margins
     in place of its gaps. */
  body :is(.app, main, .screens, .screen, .sheet) { display: block }
  body :is(main, .screen, .screen > * + *) { margin-top: 0.875rem }
  body .sheet > * + * { margin-top: 0.75rem }
  body .app { padding-bottom: 0 }

  /* Where a page may end. The first sheet begins under the period, however long it is. */
  tr, .sheet + .sheet { break-inside: avoid }
  .by-job h4 { break-after: avoid }
  .sheet > footer { break-before: avoid }
}
