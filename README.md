# Roaming Partner Rankings

A full-screen terminal program for a mobile carrier's roaming manager. Enter a year's demand by
region, each partner network's coverage, and the deals. It shows where the traffic would land,
whether the volume promises would be met, and the year's bill. Reorder a country's preference list
from any open month, have it find the best month for a swap, or have it search for the swaps that
save money or rescue a promise.

## Try it

    stet build
    cp examples/summer.json tmp/plan.json
    tmp/main tmp/plan.json

The example's bill is 645,370.00, with one promise missed. Press `2` for France's list, then `b` and
Enter to compare the months for putting Aurora FR ahead of Brio Mobile. October is cheapest, and
September also keeps the promise. Press Up and Enter to take September, and `q` to quit. Or
press `5` instead, which finds that September to November keeps both promises and costs less still.

The file is JSON, and is saved after every change, with the lists and their expected bills. To start
a plan of your own, name a file that doesn't exist. Add a deal and a country, then the country's
networks, and then its regions with their demand and coverage.

## Keys

| Screen | Shows | Its own keys |
|-|-|-|
| `1` Countries | Each country's list, demand and uncovered GB | Enter opens the list |
| `2` List | One country's ranking, and each network's traffic | `+` `-` move a network from the selected month onward; `b` finds the best month for a swap |
| `3` Regions | Demand, coverage, and where each region lands | Enter sets demand; `v` sets coverage from the selected month onward |
| `4` Deals | Volumes, promises, bills and terms | `s` suggests how to rescue the selected deal's promise |
| `5` Suggestions | Each country's best safe swap that saves money | Enter makes it; `t` takes them all, where they still hold |

Everywhere, ↑ ↓ select a row, ← → a month and `[` `]` a country. `u` undoes, `c` closes the first
open month, `o` reopens the last closed one, and `q` quits. On the first four screens, `a` adds, `e`
edits and `d` removes.

On List, Regions and Deals, the lower panel's title says when there's more than fits. Tab then moves
there, ↑ ↓ scroll it, and Tab goes back.

`b` proposes trading two networks' places in the selected month's list. To move a swap that's already
planned, select a month before it, even a closed one, press `b`, and choose its new month. Only open
months are compared or changed.

Putting off a swap trades the two networks back, and every other keeps its rank. If a third network's
rank changed along with the swap, that can give an order that you never planned. `b` asks before it
makes one, but its figures include it. So **"With no swap" can include such an order too**, and the
saving is then measured against that.

## Suggestions

A *spell* puts one network ahead of another in one country, from an open month to that or a later
month. In each of those months, the two trade places if the rising one is behind. A spell is *safe* if
it leaves no deal further short of its promise than it is now.

`5` tries every spell, and gives a row to each country that has a safe one that lowers the year's bill.
The row shows the best, with the change in the bill and how many promises would then be missed. Below
are the deals whose GB it would change. If there are more than seven, Tab moves there to scroll them.
Each row is priced alone, on today's plan. Countries share deals, so **the savings don't add up**.

On Deals, `s` searches instead for the safe spells that reduce a deal's shortfall, even if they cost
money. The one that leaves the smallest shortfall comes first. That lasts until you press a screen's
number.

Enter makes the selected spell, as one change that `u` undoes, and selects its country and first month.

On the savings, `t` takes the listed rows from the top one down, all as one change, and leaves the
selected country and month alone. It **skips a row that no longer holds** after those above it: one that
would now leave a deal further short, or wouldn't do just what it showed to the bill and to its deals'
promises. The notice says how many were taken and skipped, and the change in the bill. The list is then
searched again, and another `t` takes what's on it. In a rescue, `t` is refused.

A search tries every pair of a country's networks, and the screen waits for it. With 50 regions in each
country, it took 0.2 s for 250 countries of five networks, and 2 s for one country of 100. For
those 250, `t` took 0.2 s, including the search that follows it.

## Questions

Besides removing something, and closing or reopening a month, these ask first. `y` makes one change,
which `u` undoes, and `n` or Esc changes nothing.

- **A reorder that would remove a planned pass.** One network *passes* another in a month if it's ahead
  then, and was behind the month before. Bringing a pass forward removes it too. Passes in the month
  that the edit starts from don't count, nor do those in the month that `b` is moving its swap from.
  Taking a suggestion is a reorder too. `t` asks once, for all the rows that it would take.
- **Putting off a swap with `b`,** if that would add a pass with a third network to the month that it's
  moved from. If a planned pass would be removed too, one question names both.
- **A tick or an untick,** if that network's coverage of the region starts or stops in a later month.
- **Moving a network to another deal,** if it carried traffic in closed months, since those move too.

If the plan can't be saved, `q` asks too, and yes prints the plan and quits. Ctrl-C and signals never
ask.

## Demand and deals

Demand is typed in GB: `500` sets the selected month, `500 650 900` sets three months, and `500*`
repeats until December. A spreadsheet's row or column can be pasted too. Where there are tabs, only
they separate the months, and a space inside a figure is refused. Otherwise each space or line break
does, so **`5 200` is two months, and not 5,200**, even in a pasted column. An empty cell is refused,
unless it comes after the last figure. The notice names the months that were set. In a terminal that
doesn't mark its pastes, a line break is Enter, so paste only rows there.

A deal has a price per GB, and may have steps (`1000=2.50` means 2.50 above 1,000 GB in the year), a
promised volume and a minimum payment. It costs what its traffic does, or its minimum if that's more.

## How sure is it?

### Proved

These hold for every plan, unless one of the checks at run time, below, stops the work. They're about
the calculations and the edits. Reading your keys and what you type, and drawing the answers on the
screen, are only tested. So a proof can't tell that a figure was read as you meant it.

- **Traffic.** A region's traffic lands on the first listed network that covers it, and is uncovered
  only if no listed network does. In each month, every GB is counted for exactly one network and that
  network's deal, or as uncovered.
- **Bills.** A deal is priced once, on the year's traffic from all of its countries. The charge
  follows its steps to the nearest cent, and the bill is the larger of that and the minimum. A promise
  is missed exactly when that traffic falls short of it. The year's totals leave out no deal or month,
  and are always those of the current plan.
- **Reordering.** A reorder by `+` or `-` is refused exactly when it starts in a closed month. From
  the chosen month on, the two networks trade places wherever the rising one is behind. Nothing else
  changes, so every other network keeps its rank. After a yes, that can reverse a swap that was planned
  for later (see NOTES.md).
- **The best month.** `b` prices the whole year with the swap starting in each open month. The best
  month has the lowest bill, then the fewest missed promises, and then is the earliest. If other months
  keep more promises, the cheapest of those that keep the most is picked out too. A swap that's already
  planned through December is priced as if it were moved, and "With no swap" leaves it out. Choosing a
  month changes the lists just as they were priced, and moves no third network.
- **Suggestions.** Each country that has a safe spell that helps gets one row, with its best such
  spell, and no other country gets one. The rows are in order, best first, and are always those of the
  current plan. NOTES.md says how ties go. Making a row's spell changes only that country's lists in
  those months. It gives exactly the row's bill, missed promises and figures for each deal, and leaves
  no deal further short.
- **Taking the savings.** `t` takes the top row, may take other listed rows, and changes nothing else
  in the plan. The bill changes by exactly the sum of the rows that it takes, and no deal ends up further
  short. One `u` brings back the whole plan from before. In a rescue, `t` leaves the plan alone. Which
  rows it takes after the top one, and that each promise is met or missed as they showed, are only tested.
- **Planned work.** Until you say yes, `+`, `-`, `b`, a suggestion and `t` remove no planned pass that
  counts under "Questions", above. Nor does putting off a swap add a third network's pass to its old
  month. Each makes its change or asks, and yes makes the change that was asked about. Until you say
  yes, a tick removes no later start or stop of the region's coverage.
  Saying no changes neither the plan, nor what undo would do, nor the selection. That nothing is asked
  needlessly, and that a tick is then made, are only tested.
- **Closed months.** No edit changes a closed month's lists, demand or coverage, apart from the names
  in them. Renaming changes only the name, and editing a network only its name and deal. Closing and
  reopening go one month at a time, and undo does neither. That undo leaves a closed month's entries
  alone is only tested. A closed month's cost isn't fixed, since a change of deal or terms reprices
  the whole year.
- **Networks and deals.** After any edit, and in any file that's accepted, every network is in one
  deal that exists, and is on each open month's list once. No two deals or countries share a name, nor
  do two networks or two regions of one country. Removing a network or a deal leaves the other networks
  their own deals, order and coverage.
- **Edits.** An edit that's refused changes nothing. Once its figures have been read, demand is set for
  just the months given, and coverage for just that network and region. Both are accepted for any open
  months. That other valid edits are accepted is mostly only tested.
- **Saving.** The saved file has the plan's list for each country and month, and that plan's bills,
  volumes, shortfalls and uncovered GB. Before each save, the program reads the file, and goes on only
  if it's missing or matches a version that this run remembers as its own. That it remembers the right
  versions, saves the rest of the plan, and reads it all back the same, are only tested.

### Only tested

- What the screens show, including each country's totals and the marks beside the months of a swap,
  and which edit or search each key or form asks for. That includes which row Enter takes, `t`'s notice,
  and the selection after `t`. Random keys, which also close, reopen and undo, are checked against the
  closed months' own lists, demand and coverage.
- What each question says, and when a network's move or `q` asks one. The questions about passes and
  coverage are compared with models, on random plans.
- That typed or pasted demand goes into the months of its own cells, with random rows and columns,
  and with cells that are entered in any order. Random keys and pastes have to go in at the cursor.
- That a typed payment with more than two decimals is refused, with random sums.
- That all of a lower panel can be read, with random plans and sizes of terminal.
- When the file is saved, and what happens with damaged input, failing disks, power cuts and two
  copies of the program at once.
- Plans with 250 countries and 12,500 regions, which are run and searched in the built program, where
  `t` takes 250 rows. The speed of the search and of `t` was timed by hand.

As a check on the claims themselves, random edits are also made to a model that knows things by name
and follows each GB. The plan, its forecast, the advice and the saved bills have to agree with it. The
suggestions are compared with making every spell and pricing the whole year again, and the rows that
`t` takes with pricing it again after each.

### Checked at run time

The range of each number that's typed or read, that a selected row exists, and that no total
overflows.
