# Reviews

## 2027-01-08, of 4125005
**No bug was found.** A trip below is (price, duration, stops, departure gap), and margins are
(duration, stops, departure gap).

### What was tried
All of it was from Go, against a release built as README.md says.
- 320,000 searches of up to 4,000 trips, by all four calls and from 16 goroutines at once. Each whole
  answer matched a new model of NOTES.md that uses exact fractions. They had copies, many ties, huge
  layers, and counts, margins and page sizes up to the largest integer.
- Arranging an answer again, which moved nothing.
- Each refusal, saved positions far outside the input, every overlap of two columns in each call,
  empty columns, and columns that lie in a Go struct beside pointers.
- Times for up to a million trips, sorted, reversed and shuffled, changing the page size, margins
  and saved trip one at a time. The only calls that took seconds were cases that README.md lists.

Running out of memory wasn't tried, beyond reading its test.

### For the owner to decide
The documents name each of these gaps. The one that matters most is first.
1. **A saved trip that another trip beats usually looks sold out,** which the ticket set out to stop.
   Take the ticket's nine trips, raise row 5's price from 300 to 301, and save it. It's left off a
   page of 8, though the only trip that beats it is on that page. In 300 made-up searches of 3,000
   trips, with margins (30, 0, 60) and a tenth of the fares changed by up to 5%, 27% of the trips left
   a page of 10. When saved, 9% still did. This is the open question in NOTES.md.
2. **A service that shows only the leads hides such a trip, even if `Saved < Shown`.** The same call
   with those margins and a page of 9 gives `Saved` 8, `Shown` 9 and `Leads` 5. That service has to
   test `Saved < Leads` too.
3. **Copies can fill the page.** Three of (100, 300, 0, 0) fill a page of 3, and leave off
   (101, 300, 0, 0), even with margins and that trip saved. A flight that's sold under several codes
   could do this.
4. **A later layer's pick may be its worst trip.** With (100, 300, 0, 0), (101, 305, 0, 0) and
   (9000, 300, 2, 600), a page of 2 shows the trip for 9000 and not the one for 101, with margins or
   without.
5. **Margins don't apply to the best on a count.** With (100, 300, 0, 0), (9000, 299, 0, 0) and
   margins (30, 0, 60), the second is a lead, though it only saves a minute.
6. **Margins can take more than "about twice as long" outside the case that NOTES.md excepts.** Take
   (100 + i, 900 - 10i, 0, 0) for i from 0 to 47, and then copies of (200, 430, 0, 0). That's sorted,
   but has two layers. With margins of 0 it has 48 leads, and a page of 20 takes 2.4 to 2.8 times as
   long: 0.5 ms against 0.2 for 5,000 trips, and 10 ms against 4 for 100,000. One layer of 5,000 in
   reverse order, all on the page, takes 3.7 times as long, or about 1 ms. These are medians of 41 calls.
   So little time is at stake that it isn't counted as a bug, but the exception could be wider.
7. **Nothing limits the page size, and a call can't be canceled.** A page of 50,000 from one layer of
   100,000 took about 25 s. A service that takes the size from a request should cap it.

## 2027-01-08, a second review, of 4b696c8
**No bug was found.** This one looked where the first didn't, and writes trips the same way.

### What was tried
All of it was against a release built as README.md says, and from Go unless it says C.
- Running out of memory in all four calls, from 8 threads at once and under the CPU profiler. Each of
  some 3,300 failed calls gave `ErrStopped` and moved nothing, and its retry gave the right answer.
  Failed calls leaked nothing, and nor did 8,000 threads that each made a call and ended.
- Columns that touch unreadable memory at either end, and refused calls on read-only columns.
- 60,000 searches again in other units and with an offset, which changed no answer, whether or not
  the ranges multiplied to 2^61. A page of one more row always kept the smaller page's trips.
- From C, the two calls without a saved trip, against the release from before that ticket. The
  answers were the same, and the instructions within 0.2%, so they're no slower. Valgrind found nothing.
- 1,176 shapes of 100,000 shuffled trips, with a page of 20. None took over 0.25 s without margins.
  The slowest with margins took 1 to 2.5 s, and had thousands of leads.
- README.md's program, built static, as PIE, with `-trimpath`, `-asan` and hardened C flags, and
  under a path with a space. The demo with no trips, one trip, bad flags and a full disk.

### For the owner to decide
These follow the first review's seven. The one that matters most is first.

8. **A spare place brings back the far dearer trip that margins were meant to hide.** With
   (100, 600, 0, 0), (110, 590, 0, 0), (9000, 580, 0, 0), (200, 300, 1, 0) and (120, 610, 0, 0), and
   margins (30, 0, 60), a page of 3 has the two leads and then the trip for 9000, not the one for 110.
   The demo does it with `-page 26`, which shows a nonstop for 1194.10. NOTES.md allows this. It's
   usual for a long page: 296 of 300 made-up searches of 3,000 trips had fewer than 30 leads.
9. **Saving a trip that's already on the page can push others off it,** so those look sold out though
   no fare changed. Take (100, 800, 0, 0), (300, 600, 0, 0), (400, 400, 0, 0), (600, 300, 0, 0),
   (800, 200, 0, 0) and (900, 100, 0, 0). A page of 4 has rows 0 1 2 5, and saving row 1 makes that
   0 1 3 5. In those 300 searches, with those margins and a page of 10, 19% of such saves changed the
   page, by up to five trips. It follows from the ticket's rule.
10. **One outlier can switch a count off in the spacing.** With (100, 900, 0, 0), (110, 600, 0, 0),
    (400, 310, 0, 0) and (500, 300, 0, 0), a page of 3 has the trip for 110, which saves five hours
    for 10 more. Add (99, 2^63 - 1, 0, 0) and a place for it, and that trip gives way to the one for
    400. Negative counts are refused, so a service may well write "unknown" that way.
11. **The stand-ins can take four times as long as README.md's example of them.** Let p be a shuffle
    of 0 to 49,999, and x be p[i mod 50,000]. The 100,000 trips (i, 100x, 0, 100(50,000 - x)), with
    margins (30, 0, 60) and a page of 20, are half leads and took 7 s. README.md says 2 s, and an
    orderly search with as many leads took 1.6 s. The worst that I made took 15 s.
12. **A page that ends just where a layer does pays for the next layer,** though it picks nothing
    from it. A page of 50,000 from the 100,000 trips (i, 50,000 - i mod 50,000, 0, 0) is exactly
    layer 0, and took 11 s. With only the first 50,001 trips it's the same page, and took 8 ms.
    Capping the page size, as in 7, avoids this. No real search is like 11 or 12, so they aren't
    counted as bugs.
13. **A call's memory has no cap, and most of it is C's,** which `GOMEMLIMIT` doesn't count. With
    margins and a saved trip, ten million trips took about 130 bytes each beyond the columns, and
    300 when each had a layer to itself.

## 2027-01-08, the owner's answer
Gaps 9 and 12 are mended in the code, and 2, 6 and 10 in the documents. The others stay as they are.
