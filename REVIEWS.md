# Reviews

## 2027-01-08, at ed6797a
One bug, in typing demand. None was found in the routing, the bills, the search or `t`. "The example"
is a fresh copy of examples/summer.json.

### Bug: the Tab key ignores the cursor in the demand field, so two months' figures become one
- **Input.** In the example, press `3` and Enter. Type `6900`, Tab, `8100`. To put in the month that
  was missed, press ← four times, type `7400` and Tab, and press Enter.
- **Right answer.** April 6,900, May 7,400 and June 8,100. Paris has those already, so nothing changes.
  NOTES.md says that "the Tab key counts as a pasted tab", and pasting that tab does give this answer.
  Rule 11 says that a figure goes into the month of its own cell, or nothing is entered.
- **What it did.** The tab went to the end of the field. May's demand became **74,008,100 GB**, and the
  plan was saved with a bill of 107,946,385.00 in place of 645,370.00. The notice was "Demand set for
  April and May. Year's bill +107,301,015.00." The joined figure can be seen before Enter, and `u` undoes it.
- **Also with a row that's pasted unmarked,** whose tabs arrive as keys. Type `300`, Tab, `400`, Home,
  and then send `100`, Tab, `200`, Tab. April to June become 100,300, 400 and 200. As a marked paste,
  the same text rightly gives 100, 200, 300 and 400 for April to July.

### For the owner to decide
README.md or NOTES.md names each of these gaps, but they could hurt a user.

1. **A column that's pasted unmarked can reorder a list.** After the first line break, its digits are
   screen keys. In the example, press `3` and Enter, and send `7000`, `7405` and `8100`, each with
   Enter. Only April is set. The `5` and Enter then take France's suggestion, which is saved with no
   question, and the next `1` clears the notice.
2. **`5 200` in a pasted column is two months.** The column `5 200`, `6 900` sets April to July to
   5, 200, 6 and 900. A spreadsheet that groups thousands with plain spaces gives such a column.
3. **`t` skips a row over one cent,** though the ticket has it take every listed row (NOTES.md's open
   question). Two countries each have 10,010 GB in December, which can move from a deal at 2.00 to one
   at 1.0004. Both rows show -10,006.00, and `t` takes one, since the other would now save 10,005.99.
   On three random plans of 250 countries, the first `t` took 46% to 67% of the rows. Emptying the list
   took 17 to 26 presses, counting rows that turned up afterward, and each press needs its own `u`.
4. **Work that can't be saved is lost if the terminal closes.** Change the file from outside, press `5`
   and `t`, and close the terminal. The screen did say "Not saved", but no copy is left anywhere.
5. **New terms reprice closed months with no question.** Changing Brio's price from 1.60 to 2 adds
   24,000.00, some of it for January to March. A price that changes in mid-year can't be entered.

Harmless, but not quite as NOTES.md has it: a rescue whose deal was taken back can pass to another deal.
Rename Aurora Group, add a new "Aurora Group" with a promise, and press `s` on it. One `u` says that
it's no longer in the plan, and a second shows the old deal's rescue, with the right figures.

### What was tried
All of it was in the built program, on a terminal.

- `t` on 120 random plans, against a separate model that prices every spell. The rows taken, the
  question, the notice, the saved lists and bill, and one `u` all agreed. The screens were also right
  in the ticket's cases 1 and 4, and in a rescue. With 250 countries and 400 deals, the search and each
  `t` took half a second at most.
- 37,500 random keys on 25 plans. There was no crash, and each saved file reopened and had the model's bill.
- Demand with every kind of line break, odd spaces, empty cells and too many cells, and edits in the
  middle of the field. Odd names, the largest prices and promises, and terminals down to 1 by 1.
- Files that were empty, cut short, doubled, or had unknown or repeated fields or too many decimals.
  Links, a missing folder, two copies at once, and `q`, Ctrl-C, signals and a closed terminal just
  after a change.
