# Reviews

## 2027-01-08, of 4125005
**No bug was found.** A trip below is (price, duration, stops, departure gap), and margins are
(duration, stops, departure gap).

### What was tried
All of it was from Go, against a release built as README.md says.
- 320,000 searches of up to 4,000 trips, by all four calls and from 16 goroutines at once. Each whole
  answer matched a new model of NOTES.md that uses exact fractions. They had copies, many ties, huge
  layers, and counts, margins and page sizes up to the largest integer.
- Arranging an answer again, which moved nothing.
- Each refusal, saved positions far outside the input, every overlap of two columns in each call,
  empty columns, and columns that lie in a Go struct beside pointers.
- Times for up to a million trips, sorted, reversed and shuffled, changing the page size, margins
  and saved trip one at a time. The only calls that took seconds were cases that README.md lists.

Running out of memory wasn't tried, beyond reading its test.

### For the owner to decide
The documents name each of these gaps. The one that matters most is first.
1. **A saved trip that another trip beats usually looks sold out,** which the ticket set out to stop.
   Take the ticket's nine trips, raise row 5's price from 300 to 301, and save it. It's left off a
   page of 8, though the only trip that beats it is on that page. In 300 made-up searches of 3,000
   trips, with margins (30, 0, 60) and a tenth of the fares changed by up to 5%, 27% of the trips left
   a page of 10. When saved, 9% still did. This is the open question in NOTES.md.
2. **A service that shows only the leads hides such a trip, even if `Saved < Shown`.** The same call
   with those margins and a page of 9 gives `Saved` 8, `Shown` 9 and `Leads` 5. That service has to
   test `Saved < Leads` too.
3. **Copies can fill the page.** Three of (100, 300, 0, 0) fill a page of 3, and leave off
   (101, 300, 0, 0), even with margins and that trip saved. A flight that's sold under several codes
   could do this.
4. **A later layer's pick may be its worst trip.** With (100, 300, 0, 0), (101, 305, 0, 0) and
   (9000, 300, 2, 600), a page of 2 shows the trip for 9000 and not the one for 101, with margins or
   without.
5. **Margins don't apply to the best on a count.** With (100, 300, 0, 0), (9000, 299, 0, 0) and
   margins (30, 0, 60), the second is a lead, though it only saves a minute.
6. **Margins can take more than "about twice as long" outside the case that NOTES.md excepts.** Take
   (100 + i, 900 - 10i, 0, 0) for i from 0 to 47, and then copies of (200, 430, 0, 0). That's sorted,
   but has two layers. With margins of 0 it has 48 leads, and a page of 20 takes 2.4 to 2.8 times as
   long: 0.5 ms against 0.2 for 5,000 trips, and 10 ms against 4 for 100,000. One layer of 5,000 in
   reverse order, all on the page, takes 3.7 times as long, or about 1 ms. These are medians of 41 calls.
   So little time is at stake that it isn't counted as a bug, but the exception could be wider.
7. **Nothing limits the page size, and a call can't be canceled.** A page of 50,000 from one layer of
   100,000 took about 25 s. A service that takes the size from a request should cap it.
