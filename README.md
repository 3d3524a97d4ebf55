# Roaming Partner Rankings

A full-screen terminal program for a mobile carrier's roaming manager. Enter a year's demand by
region, each partner network's coverage, and the deals. It shows where the traffic would land,
whether the volume promises would be met, and the year's bill. Reorder a country's preference list
from any open month, or have it find the best month for a swap.

## Try it

    stet build
    cp examples/summer.json tmp/plan.json
    tmp/main tmp/plan.json

The example's bill is 645,370.00, with one promise missed. Press `2` for France's list, then `b` and
Enter to compare the months for putting Aurora FR ahead of Brio Mobile. October is cheapest, and
September also keeps the promise. Press Up and Enter to take September, and `q` to quit.

The file is JSON, and is saved after every change, with the lists and their expected bills. To start
a plan of your own, name a file that doesn't exist. Add a deal and a country, then the country's
networks, and then its regions with their demand and coverage.

## Keys

| Screen | Shows | Its own keys |
|-|-|-|
| `1` Countries | Each country's list, demand and uncovered GB | Enter opens the list |
| `2` List | One country's ranking, and each network's traffic | `+` `-` move a network from the selected month onward; `b` finds the best month for a swap |
| `3` Regions | Demand, coverage, and where each region lands | Enter sets demand; `v` sets coverage from the selected month onward |
| `4` Deals | Volumes, promises, bills and terms | |

Everywhere, ↑ ↓ select a row, ← → a month and `[` `]` a country. `a` adds, `e` edits, `d` removes and
`u` undoes. `c` closes the first open month, `o` reopens the last closed one, and `q` quits.

Demand is typed in GB: `500` sets the selected month, `500 650 900` sets three months, and `500*`
repeats until December. A deal has a price per GB, and may have steps (`1000=2.50` means 2.50 above
1,000 GB in the year), a promised volume and a minimum payment. It costs what its traffic does, or
its minimum if that's more.

## How sure is it?

Proved, for every plan:
- A region's traffic lands on the first listed network that covers it, and is uncovered only if no
  listed network does.
- In each month, every GB is counted for exactly one network and that network's deal, or as uncovered.
- A deal is priced once, on the year's traffic from all of its countries. The charge follows its
  steps to the nearest cent, and the bill is the larger of that and the minimum. A promise is missed
  exactly when that traffic falls short of it.
- A reorder is refused exactly when it starts in a closed month. It changes only that country's
  lists, from the chosen month on. It puts the rising network ahead, and drops no network.
- The search for the best month tries every open month, and none of the bills that it finds is lower
  than the best one's. Working out those totals, and breaking ties, is only tested.

Only tested: the year's totals and the best month, against a model that follows each GB; that other
edits leave closed months' traffic alone; what the screens show and the keys do; and the file, with
damaged input, failing disks, power cuts and two copies of the program at once. A plan with 250
countries and 12,500 regions is run through the built program.

Checked at run time: the range of each number that's typed or read, and that no total overflows.
