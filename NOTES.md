# Notes

## Open questions
A trip is written here as (price, duration, stops, departure gap).

- **May the first page skip an unbeaten trip to show a more different, beaten one?** We say no. The
  page takes whole layers while they fit, and variety only chooses within the layer that doesn't.
  So codeshares can crowd a page: given (100, 600, 2, 0) twice, (300, 120, 0, 0) and
  (310, 130, 0, 240), a page of three has both copies and leaves out the last. To show it, the rows
  would have to leave the order of their layers.
- **Should a pick be good, as well as different?** Within a layer we only ask for different. After
  (100, 60, 0, 0), a page of two takes (900, 900, 3, 20) and not (110, 70, 0, 30). A page can also
  lack the fastest trip, or the only nonstop. It could keep a place for the best on each count.
- **Can a count be negative?** The spec only says "integer". We refuse one, since a signed departure
  offset, or -1 for an unknown fare, would otherwise be ranked as the best there is.
- **How does the service find a row's fare once the rows have moved?** The spec names no id column,
  so the call returns the position that each row came from.
- **How large can a search and a page be?** We take the spec to mean thousands of trips, a few stops
  and a page that a person reads, and set no limit. Far beyond that, README.md's slow cases take
  seconds, and a call can't be canceled. We could refuse such calls, or use more intricate searches.

## Rules that must always hold
One trip *beats* another if it's at least as good on every count and better on one. Lower is better.

1. A trip never appears ahead of one that beats it, on the first page or after it.
2. Nothing in a layer beats another member, and no trip is in a later layer than it has to be.
3. All columns move together, and no row is lost or duplicated.
4. The first page always includes a cheapest trip.
5. The first page is full if there are enough trips, and its choices are well spaced.
6. A call that's refused leaves the columns as they were.

## Other rules
- Two trips are as far apart as the sum of their four differences, each taken as a share of that
  count's range. So the counts weigh the same, whatever their units. Nothing is rounded.
- A count's range is measured over the layers up to the one that the page is picked from. Trips in
  later layers have no say.
- Spacing favors the extremes. An unbeaten trip can make the page though it costs far more than
  another to save five minutes.
- Of two trips that are equally far from the page, the cheaper is picked. At the same price it's
  the one that comes first by duration, stops, departure gap and then position in the input.
- In a layer, the page's trips come before the rest. Each group is in order of price, and then of
  duration, stops and departure gap. Only the first page is spaced.
- Trips that are equal on all four counts share a layer, are all kept, and stay in the order that
  they came. Apart from that, the order of the input makes no difference.
- A search with no trips gives an empty page, and isn't an error.
