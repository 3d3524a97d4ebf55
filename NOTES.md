# Notes

## Open questions
There are none.

## Rules that must always hold
1. Every GB of demand lands on the first network on that month's list that covers its region, or is
   reported as uncovered.
2. A deal is billed once, on the traffic of all its countries together. The bill follows its price
   steps, and is never below its minimum payment.
3. No reorder, no other edit and no undo changes a closed month's lists, demand or coverage.
4. A reorder never changes the rank of a third network. Nor does it change a month before the chosen
   one, except to put off a planned swap whose months were compared.
5. Every network is in exactly one deal, and on each open month's list once. Removing a network or a
   deal leaves the other networks their own deals, order and coverage.
6. An edit that's refused changes nothing, and neither does saying no to a question.
7. Planned work is disturbed only after a yes. That covers a reorder, a suggestion or a tick that
   removes a change that's planned for another month than its first, unless it's in the month that
   `b` is moving a swap from. It also covers putting off a swap, if that adds a third network's pass
   to its old month.
8. A demand figure goes into the month of its own cell, or nothing is entered, wherever the cursor was.
9. No open month is cheaper for a swap than the one that's called best, even if the swap is already
   planned. A month that's marked "keeps more promises" does, and is the cheapest of those that keep
   the most.
10. No safe spell is better than the one that's shown for its country, and no country with one that
    helps is left out.
11. Taking a suggestion gives exactly the bill and promises that it showed, and leaves no deal
    further short.
12. The count and the change in the bill in `t`'s notice are those of what was really done, and one `u`
    puts all of it back.
13. The saved bills are those of the saved lists, and saving never destroys a plan.

## Other rules
### Numbers and names
- A file holds one year, January to December, in one currency. Volumes are whole GB, and a region's
  demand is at most 1,000,000,000 GB in a month.
- Prices have up to four decimals, and payments two. Numbers are typed without commas, so that 2,50
  can't be read as 250. A typed payment can't have a third decimal even if it's a zero, so that 345.000
  can't be read as 345.
- Names that differ only in case are the same name.

### The demand field
- Whatever is typed or pasted goes in at the cursor, and leaves the cursor just after it. The Tab key
  counts as a pasted tab, and a line break is shown as ↵.
- Where there are tabs, only they separate the months. A space inside a figure is then refused, and so
  is a line break before the last figure, so that two rows aren't read as one.
- Where there are none, each space or line break separates the months. So a space at the start is an
  empty cell, and so is a second space in a row.
- An empty cell is refused, unless it comes after the last figure.

### Deals, networks and coverage
- A partner with no agreement gets a deal at its standard rate. Uncovered demand costs nothing.
- Each deal says whether a price step applies to the traffic above it, or to all of it.
- A step is passed when the year's volume is above it, and a promise is met at exactly its volume.
- A deal's charge is rounded once, for the year, and half a cent goes up.
- A deal is for the whole year, so a network can't change deals in mid-year. Moving one that carried
  traffic in closed months asks first, since those move too. Correcting a deal's terms asks nothing.
- A new network goes to the bottom of each open month's list, and covers nothing. It joins a closed
  month's list only if that month is reopened. So one that's added when every month is closed isn't
  shown until December is reopened.
- A network can't cover part of a region. To model that, split the region.
- A tick or an untick replaces what was set for that network and region in later months, and asks first
  if the coverage starts or stops in one. Unticking doesn't bring back what a tick replaced, though `u` does.

### Reordering
- A plan holds each month's list, and not the swaps that led to it. So the two networks of a reorder
  pass any that's between them. Start with A > B > C, put C over B from July, and then B over A from
  March: after a yes, July goes from A > C > B to B > C > A.
- Bringing a pass forward counts as removing it.
- `b` proposes trading two networks' places in the selected month's list, and is refused when all twelve
  months are closed.
- The best month goes by the whole year's bill, over all deals. A tie goes to fewer missed promises, and
  then to the earlier month. A missed promise costs only what the deal's minimum payment makes it cost.
- A swap is already planned if the rising network is ahead from some open month to December. Then the
  months are compared as if it weren't, "With no swap" leaves it out, and choosing a month moves it there.
  So a later choice puts the old order back in the months between. A spell that ends before December is
  a separate decision: `b` never shortens it, and "With no swap" includes it.
- If no month's list has the old order, `b` proposes only the opposite swap. That's so for a swap that's
  planned from January, or for a network that was added after the last month closed. To move it, put
  the old order back with `-` in the swap's first month, and then press `b`.

### Suggestions
- A country's best spell gives the lowest bill, and then the fewest missed promises. Further ties go to
  fewer months, the earlier start, the pair that's closer together on the list of the spell's first
  month, and then the higher pair. Rows go by bill, then missed promises, and then in the order of the
  Countries screen.
- A row shows the change in the bill, and the promises that would be missed over all deals. Below it are
  the deals whose GB would change, which scroll if there are more than seven.
- The rows follow every change at once, and the top one is then selected. The selected country and month
  never affect them. Enter selects its spell's country and first month, and `t` leaves both alone.
- Rows are priced alone, so together they could break rule 11. So `t` goes down the savings once, and
  takes each row that still *holds* after those taken above it: it leaves no deal further short, changes
  the bill by what it showed, to the cent, and leaves the promise of each deal that it changes met or
  missed as it showed. The notice says how many rows were skipped, and another `t` takes the new list.
- A rescue lists the safe spells that reduce its deal's shortfall, even if they cost money. The smallest
  remaining shortfall counts before the bill. It lasts until a screen's number is pressed.
- In a rescue, `t` is refused, or does nothing if there are no rows.
- A rescue stays with its deal when `u` renames that deal or brings back another. If `u` takes back the
  adding of its deal, it stays open, has no rows, and says that the deal is no longer in the plan.
- If every month is closed and the rescued promise is met, the screen gives the first as its reason.
- With 250 countries of five networks and 50 regions each, and 400 deals, the rows are ready within a
  second, and `t` is done within two. Moving among them, opening a plan and editing on other screens
  never wait for a search. Suggestions aren't saved.

### Questions
- Removing something, and closing or reopening a month, ask first. `y` makes one change, and `n` or Esc
  none. Saying no to a choice in `b` goes back to the list, with the same month selected.
- A reorder's question names one of the passes that it would remove from the earliest month, and one of
  those that putting off a swap would add. If it would do both, one question names both.
- `t` asks once, and counts and names only the rows that it would take.
- The questions about a reorder, a tick or a move cut a name at 200 columns, so that they fit 80 by 24.
  So does the reason why a rescue has no rows. `t`'s question cuts its country's name at 60, and one that
  names both an added and a removed pass cuts each network's at 100.

### Closed months and undo
- A network that's listed or covers a region in a closed month can't be removed, nor a region with
  demand or coverage in one, nor a country that has either. A deal that has networks can't be removed.
- Undo goes back as far as the last time that a month was closed or reopened, or the file was opened.

### The screen and the file
- The figure in brackets after the year's bill is its change since the file was opened.
- In the lower panel of List, Regions and Deals, a line that's too long wraps, and the title says when
  some is hidden. Another row or country starts at the panel's top.
- A file that isn't a valid plan is refused and left alone. Its `expected` part is never trusted, and is
  rewritten at the next change.
- If a save fails, the screen says so, and it's tried again every two seconds. A file that somebody else
  has changed isn't overwritten, and saving resumes if it's moved away.
- `q` tries to save, and asks if it can't. Saving is still tried while the question is open, and if that
  works, the question says so and yes exits with 0. Ctrl-C and signals never ask.
- A plan that still can't be saved at the end is printed, and the program exits with 1. No second file
  is written, so what's beyond the terminal's scrollback is lost, as is all of it if the terminal closes.
