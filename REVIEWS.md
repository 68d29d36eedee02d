# Reviews

## 2027-01-07, at 78eb6e6
**No bug found.**

### What was tried
All of it was on two running servers that shared a database.
- **Cuts.** 6,000 drawn sails and boats, with corner patches, batten pockets and reef bands. Each recut
  or `no_cut_fits` was compared with a search of the whole-millimetre cuts that keep 8 mm from the
  uncuttable areas, in unrounded geometry. None fell short by over 1% of the space. A real cut came no
  nearer than 4.7 mm to such an area, and a recut's real clew was at most 2.7 mm outside the space. Each
  quote added up, and each offer was ordered, cancelled and reopened unchanged.
- **Input.** Odd names, unknown and repeated fields, flat triangles, and bad ids, filters and pages.
- **Strangers and repeats.** No token, a wrong one and another customer's, on boats, orders and each
  step. Keys repeated at the other server, or after the boat and the sail had gone. A request held open
  while its token was ended.
- **Callers at once, and restarts.** Up to 60 orders or steps at once. Then 40,000 mixed orders, steps
  and corrections from 16 callers, while one server was killed four times. No order was lost or doubled,
  and no open one was left with its sail gone or changed. The database's connections were also cut.
- **Size.** 1,000 sails with 32 areas of 16 points each. Paging their matches lost none, and kept their order.

### For the owner to decide
Each of these follows from a gap that README.md, NOTES.md or a claim names, and could hurt someone.
Edges are luff/leech/foot. The boat's space is 8000/8544/3000, the sail's price is 40000 unless it's
given, and the rates are the samples.
1. **A customer can order a different sail from the one they saw.** They're shown an 8000/8544/3000 sail
   of 280 gsm, which fills 100%. Staff correct it to 6800/7262/2550 and 150 gsm. Their order at 40000 is
   placed, for a sail that fills 72%, since only the total is compared.
2. **A reopened order can charge for work that isn't needed.** A 9000/9657/3500 sail is ordered as a
   recut at 71316, and cancelled. Staff correct it to 8000/8544/3000, so it's now `direct` at 40000.
   Reopening gives 200 at 71316, with a cut that takes nothing off. NOTES.md only says this of fittings.
3. **Reopening brings back a mistyped price.** A sail entered at 400 is ordered. The order is cancelled,
   and staff correct the price to 40000. Reopening gives 200 at 400, and its reply doesn't show today's price.
4. **A harmless correction stops a reopening.** Changing 280 gsm to 281 gives `sail_changed`, though
   the sail is still a direct fit at the same total.
5. **A sail that's 1 mm too long is quoted a full recut.** 8001/8545/3000 is offered at 57500, to take a
   1 mm strip off its foot. No cut allows for its hem.
6. **A tight cut can be missed.** A 14 mm lane between two uncuttable areas was found 148 times in 300,
   and a 20 mm lane always. The 5 mm clearance is also up to about 7 mm on a slanting cut. Give a
   9000/9657/3500 sail an uncuttable area at (1494, 3998), (1300, 3900), (1300, 4100). The cut that
   leaves exactly the space is 6.3 mm from it, yet a boat that asks for a 100% fill gets `no_cut_fits`.
7. **One customer can fill the disk, or slow the rest.** Ordering and cancelling one of the largest sails
   500 times, with keys, took 5 s and grew the database by 40 MB. With 100 requests for matches under
   way, another customer's took 1.4 s instead of 0.3 s.
8. **Staff can still make a change just after their token is ended.** A `POST /sails` that was begun
   before, and finished 2.5 s after, got 201. At 4 s it got 503.
9. **Staff can act as any customer,** by issuing that account a token and using it.
