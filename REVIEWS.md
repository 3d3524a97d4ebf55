# Reviews

## 2027-01-08, at ed6797a
One bug, in typing demand. None was found in the routing, the bills, the search or `t`. "The example"
is a fresh copy of examples/summer.json.

### Bug: the Tab key ignores the cursor in the demand field, so two months' figures become one
- **Input.** In the example, press `3` and Enter. Type `6900`, Tab, `8100`. To put in the month that
  was missed, press ← four times, type `7400` and Tab, and press Enter.
- **Right answer.** April 6,900, May 7,400 and June 8,100. Paris has those already, so nothing changes.
  NOTES.md says that "the Tab key counts as a pasted tab", and pasting that tab does give this answer.
  Rule 11 says that a figure goes into the month of its own cell, or nothing is entered.
- **What it did.** The tab went to the end of the field. May's demand became **74,008,100 GB**, and the
  plan was saved with a bill of 107,946,385.00 in place of 645,370.00. The notice was "Demand set for
  April and May. Year's bill +107,301,015.00." The joined figure can be seen before Enter, and `u` undoes it.
- **Also with a row that's pasted unmarked,** whose tabs arrive as keys. Type `300`, Tab, `400`, Home,
  and then send `100`, Tab, `200`, Tab. April to June become 100,300, 400 and 200. As a marked paste,
  the same text rightly gives 100, 200, 300 and 400 for April to July.

### For the owner to decide
README.md or NOTES.md names each of these gaps, but they could hurt a user.

1. **A column that's pasted unmarked can reorder a list.** After the first line break, its digits are
   screen keys. In the example, press `3` and Enter, and send `7000`, `7405` and `8100`, each with
   Enter. Only April is set. The `5` and Enter then take France's suggestion, which is saved with no
   question, and the next `1` clears the notice.
2. **`5 200` in a pasted column is two months.** The column `5 200`, `6 900` sets April to July to
   5, 200, 6 and 900. A spreadsheet that groups thousands with plain spaces gives such a column.
3. **`t` skips a row over one cent,** though the ticket has it take every listed row (NOTES.md's open
   question). Two countries each have 10,010 GB in December, which can move from a deal at 2.00 to one
   at 1.0004. Both rows show -10,006.00, and `t` takes one, since the other would now save 10,005.99.
   On three random plans of 250 countries, the first `t` took 46% to 67% of the rows. Emptying the list
   took 17 to 26 presses, counting rows that turned up afterward, and each press needs its own `u`.
4. **Work that can't be saved is lost if the terminal closes.** Change the file from outside, press `5`
   and `t`, and close the terminal. The screen did say "Not saved", but no copy is left anywhere.
5. **New terms reprice closed months with no question.** Changing Brio's price from 1.60 to 2 adds
   24,000.00, some of it for January to March. A price that changes in mid-year can't be entered.

Harmless, but not quite as NOTES.md has it: a rescue whose deal was taken back can pass to another deal.
Rename Aurora Group, add a new "Aurora Group" with a promise, and press `s` on it. One `u` says that
it's no longer in the plan, and a second shows the old deal's rescue, with the right figures.

### What was tried
All of it was in the built program, on a terminal.

- `t` on 120 random plans, against a separate model that prices every spell. The rows taken, the
  question, the notice, the saved lists and bill, and one `u` all agreed. The screens were also right
  in the ticket's cases 1 and 4, and in a rescue. With 250 countries and 400 deals, the search and each
  `t` took half a second at most.
- 37,500 random keys on 25 plans. There was no crash, and each saved file reopened and had the model's bill.
- Demand with every kind of line break, odd spaces, empty cells and too many cells, and edits in the
  middle of the field. Odd names, the largest prices and promises, and terminals down to 1 by 1.
- Files that were empty, cut short, doubled, or had unknown or repeated fields or too many decimals.
  Links, a missing folder, two copies at once, and `q`, Ctrl-C, signals and a closed terminal just
  after a change.

## 2027-01-08, second review, at f31f247
One new bug, again in typing demand. The code hasn't changed since the review above, so all that it
lists is still open. This one looked at the rest: `b`, rescues, the forms, the mouse and the panels.

### Bug: a line break sends the cursor to the end of the demand field, so two months' figures become one
- **Input.** In the example, press `3` and Enter. Type `9600`, and press Home to put the earlier months
  before it. Paste a spreadsheet's column of `6900` and `7400`, as a marked paste that ends in a line
  break. Type `8100` and a space, and press Enter.
- **Right answer.** April to July are 6,900, 7,400, 8,100 and 9,600. Paris has those already, so nothing
  changes. README.md says that each space or line break separates the months, and pasting the same
  figures with spaces does give this answer. Rule 11 says that a figure goes into the month of its own
  cell, or nothing is entered.
- **What it did.** After the paste, the cursor was at the end of the field. June's demand became
  **96,008,100 GB**, and the plan was saved with a bill of 139,845,370.00 in place of 645,370.00. The
  notice was "Demand set for April to June. Year's bill +139,200,000.00." The joined figure can be seen
  before Enter, and `u` undoes it.
- **Also with two pastes, or Ctrl-J.** Type `8100`, press Home, and paste `6900` and then `7400`, each
  with its line break. May becomes 81,007,400. No Tab is pressed in any of these, so mending the Tab
  key alone would leave them.

### For the owner to decide
1. **Moving a swap with `b` can make an order that nobody planned, with no question.** README.md names
   the gap: passes in the month that the swap moves from don't count. In the example, tick Aurora FR for
   the Alps from April. On France's list in July, move Brio Mobile down twice, for Aurora FR > Cimes >
   Brio Mobile. In June, press `b`, choose Aurora FR, and take October. July to September become
   Brio Mobile > Cimes > Aurora FR, though Aurora FR was ahead of Cimes all year. That puts 2,200 GB on
   the standard rate, for 5,280.00 more. The dialog says that October "saves 42,430.00", against a "no
   swap" of 638,620.00 that also has Cimes ahead of Aurora FR. Before either move, the bill was 616,120.00.
2. **A minimum of `345.000` is read as 345.00,** in the form or the file. That's how much of Europe
   writes 345,000. Typed for Aurora Group, it takes 53,550.00 off the bill. NOTES.md gives payments two
   decimals, and `345.001` is refused, as is a promise of `150.000`.
3. **Closing a month drops all undo, and its question doesn't say so.** NOTES.md has the rule. Set Paris's
   demand to `1*`, close April and reopen it. There's nothing to undo, and the file no longer has the
   nine old figures.
4. **The lower panels are cut off, and a taller terminal doesn't help.** Only a "…" in the corner shows it.
   "Through the year" has a country's first six runs of months, so with more, the later ones are hidden,
   even if one is selected. They can still be seen a month at a time. A deal in 32 countries showed the
   GB of 25 at 120 by 60, and no key shows the rest. At 80 by 24, a long list of countries also cuts the
   deal's price steps to one line.

Harmless: "France" with a zero-width space after it, as may be pasted from a web page, is accepted as a
second country that looks the same. Ctrl-W deletes a whole pasted column, and not just its last figure.

### What was tried
All of it was in the built program, on a terminal, and nothing else was found.

- 90 random plans, with ties, closed months and changing lists and coverage, against a separate model.
  The List screen's GB, each figure and mark in `b`, the lists and bill that it saved, and `u` all agreed.
  So did the countries, order and figures of the rows in 177 rescues.
- 36,000 random clicks, wheel turns, pastes and keys on 24 plans, with resizing. There was no crash, each
  saved bill was the model's, and the closed months' traffic was unchanged.
- Odd numbers in each field of a deal, bills of 14 digits at 80 by 24, `b` on top of a spell, and adding a
  network with every month closed and then reopening.
- Ctrl-Z just after a change, followed by `fg`, `exit` or a closed terminal. The change was saved each time.
  File modes, a dangling link, a name of 255 bytes, a pipe as the file, and redirected input and output.
- Other large shapes. With 250 countries of 500 regions and 5,000 deals, each step took under a second.
  One country of 40,000 regions opened in 5 s. The slowest search was 15 s, for 60 networks and 3,000 regions.
