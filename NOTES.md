# Notes
README.md defines the words that these rules use.

## Open questions
None.

## Rules that must always hold
1. A trip never appears ahead of one that beats it, on the first page or after it.
2. Nothing in a layer beats another member, and no trip is in a later layer than it has to be.
3. All columns move together, and no row is lost or duplicated.
4. The first row is a cheapest trip.
5. A page of four or more has the best on every count, of the whole search. A smaller page has as
   many of them as fit, in the order of price, duration, stops and departure gap.
6. The first page is full if there are enough trips, and the places that aren't kept for the best on
   a count or the saved trip are well spaced. Leads get those places before any other row does.
7. A call that returns an error, even for lack of memory, leaves the columns as they were.
8. With margins, every trip has a lead that can stand in for it, however large the numbers. So a
   traveler who sees only the leads misses no lower price, and nothing that's better by more than a
   margin.
9. The leads come before all other rows.
10. The saved trip is on the first page, unless the best on each count and the layers before its own
    fill that. It never takes a place from any of those, even if all the trips that beat it are on
    the page.
11. The saved trip's position in the answer is that of the very row that was named, never a copy.
12. If a trip or its equal is on the page with nothing saved, saving it leaves all four columns
    exactly as they'd be with nothing saved. The one exception is when saving makes it a lead, and
    neither it nor an equal was one.

## Other rules
- Trips that are equal on all four counts share a layer, and are all kept. Wherever a rule goes by
  price, they go in the order that they came, with the saved trip first. So only one row is the best
  on a count.
- A row that's best on several counts, or is also the saved trip, uses one place. A row gets its
  kept place however like another it is.
- The page never skips a trip to show one from a later layer, even if it then shows equal trips. A
  pick from a later layer need only be different, and not good.
- Two trips are as far apart as the sum of their four differences, each taken as a share of that
  count's range. So the counts weigh the same, whatever their units. Nothing is rounded.
- A count's range is measured over all the rows, leads or not, of the layers up to the one that the
  page is picked from. Trips in later layers have no say.
- Even with margins, a trip can make the page though it costs far more than another to save five
  minutes. That happens if it's the best on a count or the saved trip, or if every lead has a place.
