# Reviews

## 2027-01-07, at 78eb6e6
**No bug found.**

### What was tried
All of it was on two running servers that shared a database.
- **Cuts.** 6,000 drawn sails and boats, with corner patches, batten pockets and reef bands. Each recut
  or `no_cut_fits` was compared with a search of the whole-millimetre cuts that keep 8 mm from the
  uncuttable areas, in unrounded geometry. None fell short by over 1% of the space. A real cut came no
  nearer than 4.7 mm to such an area, and a recut's real clew was at most 2.7 mm outside the space. Each
  quote added up, and each offer was ordered, cancelled and reopened unchanged.
- **Input.** Odd names, unknown and repeated fields, flat triangles, and bad ids, filters and pages.
- **Strangers and repeats.** No token, a wrong one and another customer's, on boats, orders and each
  step. Keys repeated at the other server, or after the boat and the sail had gone. A request held open
  while its token was ended.
- **Callers at once, and restarts.** Up to 60 orders or steps at once. Then 40,000 mixed orders, steps
  and corrections from 16 callers, while one server was killed four times. No order was lost or doubled,
  and no open one was left with its sail gone or changed. The database's connections were also cut.
- **Size.** 1,000 sails with 32 areas of 16 points each. Paging their matches lost none, and kept their order.

### For the owner to decide
Each of these follows from a gap that README.md, NOTES.md or a claim names, and could hurt someone.
Edges are luff/leech/foot. The boat's space is 8000/8544/3000, the sail's price is 40000 unless it's
given, and the rates are the samples.
1. **A customer can order a different sail from the one they saw.** They're shown an 8000/8544/3000 sail
   of 280 gsm, which fills 100%. Staff correct it to 6800/7262/2550 and 150 gsm. Their order at 40000 is
   placed, for a sail that fills 72%, since only the total is compared.
2. **A reopened order can charge for work that isn't needed.** A 9000/9657/3500 sail is ordered as a
   recut at 71316, and cancelled. Staff correct it to 8000/8544/3000, so it's now `direct` at 40000.
   Reopening gives 200 at 71316, with a cut that takes nothing off. NOTES.md only says this of fittings.
3. **Reopening brings back a mistyped price.** A sail entered at 400 is ordered. The order is cancelled,
   and staff correct the price to 40000. Reopening gives 200 at 400, and its reply doesn't show today's price.
4. **A harmless correction stops a reopening.** Changing 280 gsm to 281 gives `sail_changed`, though
   the sail is still a direct fit at the same total.
5. **A sail that's 1 mm too long is quoted a full recut.** 8001/8545/3000 is offered at 57500, to take a
   1 mm strip off its foot. No cut allows for its hem.
6. **A tight cut can be missed.** A 14 mm lane between two uncuttable areas was found 148 times in 300,
   and a 20 mm lane always. The 5 mm clearance is also up to about 7 mm on a slanting cut. Give a
   9000/9657/3500 sail an uncuttable area at (1494, 3998), (1300, 3900), (1300, 4100). The cut that
   leaves exactly the space is 6.3 mm from it, yet a boat that asks for a 100% fill gets `no_cut_fits`.
7. **One customer can fill the disk, or slow the rest.** Ordering and cancelling one of the largest sails
   500 times, with keys, took 5 s and grew the database by 40 MB. With 100 requests for matches under
   way, another customer's took 1.4 s instead of 0.3 s.
8. **Staff can still make a change just after their token is ended.** A `POST /sails` that was begun
   before, and finished 2.5 s after, got 201. At 4 s it got 503.
9. **Staff can act as any customer,** by issuing that account a token and using it.

## 2027-01-08, at d03a2ca
**No bug found.** This looked where the review above didn't.

### What was tried
- **Old data.** One database was taken through the builds at 352e9fa, c3f9fad, fa91de4 and this one.
  Its matches and a saved reply stayed the same, an order that was cancelled before the upgrade was
  reopened, and account 1's old token was refused. Another database was dumped and restored, with its rules.
- **Known cuts, on other shapes.** 12,000 sails, from models to 85 m luffs, with high and low clews.
  Each had a space and up to 32 uncuttable areas drawn around a known cut, with a little to spare.
  Each got an offer that was at most 1% smaller than that cut leaves. On 2,600 of them, neither
  shuffling the areas nor asking for exactly the offered fill changed the offer.
- **Odd shapes.** Areas that are a point, a line or a bow tie, 4,000 points around the 25 mm overhang,
  16,000 nearly flat sails, and spaces from 1 mm to 100 m.
- **Input.** Odd numbers, methods, paths, keys and values of `ADMIN_TOKEN`. Unusual Unicode names were
  followed into an order's copies. The largest sail was also sent as indented JSON.
- **Stalls and hang-ups.** An order while its table was locked for 35 s, and 200 whose callers hung up
  and then retried under the same key. Each was placed once.
- **Callers at once.** On two servers, 150 unrelated orders at once and then each of their steps, 130
  boats for one customer, and new rates during quotes. None got a 5xx, and the limit on boats held.
- **A leaver who fights back.** README.md's steps 2 to 4 ended all 249 tokens of a member of staff who
  kept adding more staff meanwhile.
- **Size.** Matching 50,000 ordinary sails took 4.2 s and 31 MB.

### For the owner to decide
These also follow from named gaps, and have the same space, price and rates as those above.

10. **A much cheaper cut can be hidden for just over 1% more sail.** An 8900/9500/3300 sail is offered
    only with a new luff, as 11.99 m² at 81700. A new foot would leave 11.85 m² at 57445. The boat asked
    for just 70%, and its owner can neither see nor order that cut.
11. **A sail that's shorter on every edge can be charged a recut.** 7990/8540/2995 is offered at 57488,
    since its clew is 8 mm low, though raising it 8 mm would bring it inside. A luff that's measured 3 mm
    short is enough: 7998/8544/3000 is `direct` at 40000, and 7997/8544/3000 is a recut at 57499.
12. **A cut can take off whole corner patches, and the offer doesn't say so.** Give that 7997 sail an
    uncuttable 400 mm patch at each corner. Its cut now takes 40 cm off the foot, with the tack's and the
    clew's patches. The quote has two new rings, and nothing to reinforce the cloth that they go in.
13. **A reopened order hides areas that were marked since.** A recut of a 9000/9657/3500 sail is ordered
    and cancelled. Staff add its three uncuttable corner patches, and reopen it. The cut is still clear
    of them, but the order that staff work from shows no reinforced areas.
14. **A customer can be held to an order that they meant to cancel.** They cancel, and correct their
    space to 7000/7476/2625. Staff reopen and start the order for an 8000/8544/3000 sail, with no sign
    that it no longer fits. The customer's `cancel` then gets `wrong_status`. Under their first
    cancellation's key it gets 200 and `cancelled`, while the order stays `in_work`.
15. **A jib is offered as a mainsail.** An 8000/8544/3000 jib with hanks is offered at 60200, with a
    headboard and slides, to a boat that asks for those. Only its name could tell the customer.
16. **A nearly flat sail can be further out than the 9 mm in README.md.** For a space of 10557/5625/4933,
    a 13890/5775/8118 sail gets a new leech that leaves its real clew 14 mm outside. No real sail is so thin.
