# Notes

## Open questions
None.

## Rules that must always hold
One trip *beats* another if it's at least as good on every count and better on one. Lower is better.
*By price* means by price, duration, stops, departure gap and then position in the input.
A call may name one *saved* trip. Among trips that are equal on all four counts, that one counts as
the first in the input, in every rule here.
The *best on a count* is the one row of the whole search that's lowest on it. A tie goes to the
first by price. Nothing beats it.

A call may give *margins* for duration, stops and departure gap. One trip then *can stand in for*
another if it costs no more, and on each other count is worse by no more than the margin. That's
exact, however large the numbers. Going through layer 0 by price, a row is a *lead* if it's the best
on a count or the saved trip, or if no earlier lead can stand in for it. A call without margins has
no leads.

1. A trip never appears ahead of one that beats it, on the first page or after it.
2. Nothing in a layer beats another member, and no trip is in a later layer than it has to be.
3. All columns move together, and no row is lost or duplicated.
4. The first row is a cheapest trip.
5. A page of four or more has the best on every count. A smaller page has as many of them as fit, in
   the order of price, duration, stops and departure gap. Saving a trip never takes a place from
   any of them.
6. The first page is full if there are enough trips, and the places that aren't kept for the best on
   a count or the saved trip are well spaced. Leads get those places before any other row does.
7. A call that returns an error, even for lack of memory, leaves the columns as they were.
8. With margins, every trip has a lead that can stand in for it. So a traveler who sees only the
   leads misses no lower price, and nothing that's better by more than a margin.
9. The leads come before all other rows.
10. The saved trip is on the first page, unless the best on each count and the layers before its own
    fill that.
11. The saved trip's position in the answer is that of the very row that was named, never a copy.
12. If a trip or its equal is on the page with nothing saved, saving it leaves all four columns
    exactly as they'd be with nothing saved. The one exception is when saving makes it a lead, and
    neither it nor an equal was one.

## Other rules
- If the saved trip would be on the page without a kept place, that's the page. Otherwise a place is
  kept for it, after those for the best on each count. Either way it counts as the first of its
  equals, and with margins it's a lead unless it's beaten.
- A saved trip that's beaten has a place only if the page reaches its layer, even if all the trips
  that beat it are on the page.
- A row that's best on several counts, or is also the saved trip, uses one place. A row gets its
  kept place however like another it is.
- The saved trip isn't moved to the top, but goes by price within its group. The answer gives its
  position whether or not it has a place, and the sources give the true positions.
- The places that aren't kept are filled farthest first, measured from every row that's already on
  the page. With margins, they go to leads until every lead has one, and then to the other rows.
- The page never skips a trip to show one from a later layer, even if it then shows equal trips.
- Layers after layer 0 get no kept places, but for the saved trip's. A pick from one need only be
  different, and not good.
- Two trips are as far apart as the sum of their four differences, each taken as a share of that
  count's range. So the counts weigh the same, whatever their units. Nothing is rounded.
- A count's range is measured over the layers up to the one that the page is picked from. Trips in
  later layers have no say.
- Spacing favors the extremes. An unbeaten trip can make the page though it costs far more than
  another to save five minutes. With margins, it still can if it's the best on a count or the saved
  trip, or if every lead has a place.
- Of two trips that are equally far from the page, the cheaper is picked. At the same price it's
  the one that comes first by duration, stops, departure gap and then position in the input.
- In a layer, the page's trips come before the rest, and each group is by price. With margins, layer
  0 has four groups: the leads on the page, the other rows on it, the leads after it, and the rest.
  Only the first page is spaced.
- Margins don't change the layers, the ranges or how many rows the page has. If layer 0 fits, they
  don't change which rows it has.
- With margins, each row of any layer has a *stand-in*, given as a position in the rearranged
  columns. A lead's is itself. Another row's is the first lead by price that equals or beats it, or
  if there's none, the first lead by price that can stand in for it. It may be after the page.
- The page size never changes which trips are leads, or which trip stands in for which.
- Three margins of 0 aren't the same as none. They make one lead of each different trip in layer 0.
- Trips that are equal on all four counts share a layer, are all kept, and stay in the order that
  they came, with the saved trip first. Apart from that, the order of the input makes no
  difference.
- A search with no trips gives an empty page, and isn't an error.
- A negative count refuses the whole call.
- So does a negative margin, with an error of its own, even if there are no trips. A bad page size
  or bad columns take precedence.
- So does a saved position that isn't in the input, with an error of its own. Every other refusal
  takes precedence.
- The call returns each row's old position, which is how the service finds its fare.
- There's no limit on the size of a search or a page. README.md lists the slow cases.
- A call that saves a trip may pick its page twice, and so take about twice as long as one that
  doesn't.
- If whole layers fill the page exactly, the call takes about as long as one with a small page, with
  or without margins or a saved trip.
- With margins, a search of up to 100,000 trips and a few dozen leads takes at most about twice as
  long as without, or 0.2 ms more for each 1,000 trips if that's more.
