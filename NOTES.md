# Notes

## Open questions
SPEC.md is a brief, so these were decided here. The owner may want another answer.

- **What is the best month for a swap?** The open month that gives the lowest bill for the whole
  year, over all deals. A tie goes to fewer missed promises, and then to the earlier month. A missed
  promise costs only what the deal's minimum payment makes it cost, so if a dearer month keeps more
  promises, that month is pointed out too.
- **What does a reorder do to changes that are already planned for later months?** It keeps them. A
  reorder puts one network ahead of another: from the chosen month on, the two trade places in each
  month where it isn't ahead yet.
- **Does a price step apply to the traffic above it, or to all of it?** Each deal says which.
- **Can a network cover part of a region?** No. To model that, split the region.
- **Can anything else change a closed month?** Its lists, demand and coverage are all fixed until the
  manager reopens it. But a deal is for the whole year, so correcting its terms, or moving a network
  to another deal, reprices the closed months too.

## Rules that must always hold
1. Every GB of demand goes to exactly one network, or is reported as uncovered.
2. Traffic lands on the first network on that month's list that covers its region.
3. A deal that spans several countries counts their traffic together, once.
4. Reordering a list never changes a closed month, or any month before the chosen one.
5. A deal's bill follows its price steps, and is never below its minimum payment.
6. No open month is cheaper for a swap than the one that's called best.
7. The saved bills are those of the saved lists, and saving never destroys a plan.
