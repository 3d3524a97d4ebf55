# Roaming Partner Rankings

This is a full-screen terminal program for a mobile carrier's roaming manager. A traveler's phone
connects to the first network on the carrier's preference list that has coverage. You enter a year's
demand by region, each partner network's coverage, and the deals. The program shows where the traffic
would land, whether your volume promises would be met, and the year's bill. It also finds the best
month to swap two networks on a list, and searches for swaps that save money or rescue a promise.

## Try it

    stet build
    cp examples/summer.json tmp/plan.json
    tmp/main tmp/plan.json

The example's bill is 645,370.00, and one promise is missed.

1. Press `2` to see France's list.
2. Press `b` and then Enter, to compare the months for putting Aurora FR ahead of Brio Mobile. October
   is cheapest, but September also keeps the promise.
3. Press ↑ and then Enter, to take September. The bill falls to 614,310.00.
4. Press `u` to undo that, and `5` to search instead. It finds that making the swap from September to
   November keeps both promises and costs less still. Enter takes it, for 609,370.00.
5. Press `q` to quit.

The plan is saved as JSON after every change, with the lists and their expected bills. To start your
own, name a file that doesn't exist. Add a deal and a country, then the country's networks, and then
its regions with their demand and coverage.

## Using it

| Screen | Shows | Its own keys |
|-|-|-|
| `1` Countries | Each country's list, demand and uncovered GB | Enter opens the list |
| `2` List | One country's ranking, and each network's traffic | `+` `-` move a network from the selected month onward; `b` finds the best month for a swap |
| `3` Regions | Demand, coverage, and where each region lands | Enter sets demand; `v` sets coverage from the selected month onward |
| `4` Deals | Volumes, promises, bills and terms | `s` suggests how to rescue the selected deal's promise |
| `5` Suggestions | Each country's best safe swap that saves money | Enter makes it; `t` takes them all, where they still hold |

Everywhere, ↑ ↓ select a row, ← → a month and `[` `]` a country. `u` undoes, `c` closes the first open
month, and `o` reopens the last closed one. On the first four screens, `a` adds, `e` edits and `d`
removes. If a lower panel has more than fits, Tab moves there, ↑ ↓ scroll it, and Tab goes back.

Demand is typed in GB: `500` sets the selected month, `500 650 900` sets three months, and `500*`
repeats until December. You can also paste a spreadsheet's row or column.

A deal has a price per GB, and may have steps (`1000=2.50` means 2.50 above 1,000 GB in the year), a
promised volume and a minimum payment. It costs what its traffic does, or its minimum if that's more.

To move a swap that's already planned, select a month before it, even a closed one, and press `b`.

A suggestion is a *spell*, which swaps two networks in one country for a run of open months. It's
*safe* if it leaves no deal further short of its promise.

One network *passes* another in a month if it's ahead then, and was behind the month before. The
program asks before a reorder removes a pass that you've planned for another month.

## Limits

- **`5 200` is two months, and not 5,200,** even in a pasted column. The notice names the months that
  were set.
- **Paste only rows in a terminal that doesn't mark its pastes.** There a line break is Enter, so the
  rest of a column is taken as keys, which can reorder a list.
- Ctrl-W deletes a whole pasted column, and not just its last figure.
- **"With no swap" can include an order that you never planned.** Putting off a swap trades the two
  networks back, and leaves a third where it is, even if its rank changed along with the swap. `b` asks
  before it makes such an order, but measures the saving against it.
- After a yes, a reorder can reverse a swap that was planned for later. NOTES.md has an example.
- **The suggestions' savings don't add up,** since each row is priced alone and countries share deals.
  So `t` skips a row that no longer does just what it showed.
- A closed month's cost isn't fixed, since a change of deal or terms reprices the whole year.
- A name with a zero-width space in it, as may be pasted from a web page, counts as a different name
  from one that looks the same.
- A rescue can pass to another deal of the same name after two undos, if the first takes back the adding
  of its deal and the second gives an older deal that name again.
- The screen waits for a search. With 50 regions in each country, that took 0.2 s for 250 countries of
  five networks, and 2 s for one country of 100.

## What is proved

These rules are proved of the calculations and the edits, for every plan. They assume that no check
at run time stops the work. Those check each number's range, that a selected row exists, and that no
total overflows.

- **Traffic.** Every GB lands on the first listed network that covers its region, and counts once for
  that network's deal. If there's no such network, it's counted as uncovered.
- **Bills.** Each deal is priced once, to the nearest cent, on the year's traffic from all of its
  countries. A promise is missed exactly when that falls short. The totals are always the current plan's.
- **Reordering.** A reorder is refused exactly when it starts in a closed month. Otherwise the two
  networks trade places in its months wherever the rising one is behind, and no third network moves.
- **The best month.** No open month is cheaper for a swap than the best one. If others keep more
  promises, the cheapest that keeps the most is picked out too. Choosing one gives the plan that was priced.
- **Suggestions.** Each country that has a safe spell that helps gets one row, with its best, and the
  rows are in order. Making one gives exactly the row's figures.
- **Taking the savings.** `t` takes the top row, and changes nothing but the lists of the rows that it
  takes. The bill changes by their sum, no deal ends up further short, and one `u` undoes it all.
- **Planned work.** Until you say yes, a reorder removes no pass, except from its first month or the
  one that `b` moves its swap from. Nor does putting off a swap add a third network's pass to its old
  month, or a tick remove a later change of coverage. Yes makes the reorder that was asked about, and
  no leaves the plan alone.
- **Closed months.** No edit changes a closed month's lists, demand or coverage, apart from the names.
- **Edits.** An edit that's refused changes nothing. Demand and coverage are set for just the months
  given. Every network is in one deal and on each open month's list once, and no name is used twice
  among the deals, the countries, or a country's networks or regions. Removing a network or a deal
  leaves the other networks their own deals, order and coverage.
- **Saving.** The file has the plan's lists and that plan's bills. Before each save, the program reads
  the file, and goes on only if it's missing or matches a version that this run remembers as its own.

## What is only tested

- Reading your keys and what you type or paste is only tested, so no proof says that a figure was read
  as you meant it, or that a key asks for the right edit.
- Everything on the screen is only tested, including each country's totals, the notices, the wording
  of the questions and the scrolling of the panels.
- Tests check that no question is needless, that a tick is then made, and that moving a network to
  another deal or quitting unsaved asks first.
- Tests check which rows `t` takes after the top one, and that each promise ends up as they showed.
- Tests check that undo leaves closed months alone, and that most kinds of valid edit are accepted.
- Tests check when the file is saved, that the right versions are remembered, and that the whole plan
  reads back the same. They try damaged files, failing disks, power cuts and two copies at once.
- Random plans are compared with slow, separate models of the traffic, the bills, the searches and the
  questions. The built program is run on 250 countries and 12,500 regions. Its speed was timed by hand.

NOTES.md has the finer rules, such as how ties go.
