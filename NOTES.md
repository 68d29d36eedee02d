# Notes

## Open questions
None.

## Rules that must always hold
1. A recut sail lies entirely within its original outline.
2. A cut never crosses an area that's marked as uncuttable.
3. A sail whose edges can't form a triangle is refused.
4. Each quote equals the sail's price plus its listed alterations.
5. A sail that's offered for my boat fits it, once the listed work is done and it's raised as its offer
   says. One that fits uncut, raised or not, is never offered with a cut.
6. Only staff change the stock and the prices, and no other customer sees or changes my boats.
7. Only the current `ADMIN_TOKEN` signs in as account 1.
8. Every account that can sign in is shown as able to, with its true role, on a list that only staff
   can read.
9. Once a token has been ended or replaced, no request that's sent with it afterwards is accepted.
10. No sail is promised or sold twice, even when requests arrive together at different copies of the
    server.
11. An order is the true offer for its boat and sail when it was placed, at the total that its
    customer sent. Only its status ever changes, and it's never removed.
12. Only its customer and staff can see or change an order.
13. Only staff can reopen an order.
14. A reopened order is the same order, at the total that its customer agreed to.
15. I'm never offered a sail that's recorded as the other type from my boat's, nor sold one that differs
    from what my order sent.
16. When an order is reopened, its copy of the sail is the sail in stock, apart from its name and price.

## Other rules
- Lengths are whole millimetres, from 1 mm to 100 m. Edges that lie flat, such as 3, 5 and 8 m, aren't
  a triangle. A boat's space has to be one too.
- Edges are straight: roach and luff curve aren't recorded.
- A correction replaces the whole sail or boat, so one that leaves out `sail_type` removes the type.
- A sail is never turned. Its luff is along the space's luff, and its tack is at the space's tack
  unless it's raised.
- Each boat gives the least share of its space that a sail must fill, which is 70% by default.
- A sail with three short enough edges still doesn't fit if its clew is behind the space, or further
  below it than raising makes up for.
- To allow for rounding, a clew may be up to 2 mm outside the space, at a side or a corner. A luff
  has no allowance, so one that's 1 mm too long doesn't fit uncut. A raised head has none either.
- A cut has to leave a triangle, so it keeps one corner and replaces the opposite edge.
- A cut keeps 5 mm from an uncuttable area, with nothing for the hem. A very tight cut may be missed,
  so long as README.md gives that limit.
- If several reasons for no match apply, `taken` is given first, then `wrong_type`, the cloth's weight
  and `too_small`, which is about the uncut sail. One that would be too small only once it's cut gets
  `no_cut_fits`.
- A cut's two ends need new corner fittings, even if it starts at an old corner. A new luff or foot
  needs its fitting again. Each is like the old one, unless the boat asks for another.
- An uncuttable area may be removed whole, with the offcut. An area that isn't uncuttable changes
  neither the cut nor its cost.
- A reinforced area is a polygon of 3 to 16 points, and a sail has up to 32. It's refused if a point
  is more than 25 mm off the sail, at an edge or a corner. Past a slanting edge the limit is less,
  but at least 17 mm. A sail that was saved with an area further past a corner stays in stock.
- The cut that leaves the most sail is found for each of the three edges. Of those within 1% of the
  largest in area, the cheapest is offered, even if a clearly smaller result would cost less.
- Money is in cents of the loft's one currency, and no price or rate is over 100,000,000. Work that's
  charged by length is rounded to the nearest cent on each line, and half a cent goes up.
- A new database starts with sample rates, which staff should replace.
- A quote is worked out afresh from today's stock and rates. It isn't saved and reserves nothing
  until it's ordered. Staff delete a sail that's sold without an order.
- An order's `total_cents` and `cloth_gsm` may be any whole number, so a negative one gets
  `quote_changed`. `edges` that no sail could have get 400, and a null counts as left out.
- Only what an order sends is compared. If anything else about the sail or the boat has changed, the
  order has today's offer.
- Staff may order for their own boats. The limit of five `placed` orders counts just their own, and
  they cancel those as they would anyone's.
- An order or a step that's repeated under its `idempotency-key` gets the first reply, with the status
  that it had then, even if the boat or the sail has since gone.
- An order can't be reopened while another holds its sail, even one of the same customer's. Nor can it
  once the sail has left the stock for any reason, even if staff have recorded it afresh.
- Reopening never looks at the boat, even at its type, and an order doesn't keep the boat's limits.
- Renaming a reinforced area, or listing the areas or their points in another order, is a correction
  that stops a reopening. A sail can't be corrected back to an area that staff could no longer record.
- A reopened order shows the sail's name and price as they were, so the loft may honour less than the
  sail's owner now asks. One for a recut keeps its cut, even if that sail would be raised today.
- Matches that cost the same are in the order that their sails were recorded.
- A customer may have 100 boats. Staff see nothing of one but the name and the offer in its orders.
- The number of boats is no secret, and nor is that of orders. Each kind is numbered in one series, so
  a new one's id tells its owner about how many came before it.
- Staff add each account, and are trusted to issue its tokens, though they could sign in with one and
  see that customer's boats.
- Requests aren't limited. A customer who asks for matches 100 times at once slows everyone's, and
  each `idempotency-key` that they send takes about 500 bytes for a day, or more with an order's
  reply. They may order and cancel any number of times, and each order keeps its own copy of the sail.
- Issuing or ending a token takes effect each time, even under an `idempotency-key` that was used before.
- While a member of staff has no token, even a request that they sent earlier can't issue or end
  one. It gets 401. Any other request that's on its way when its token is ended or replaced may
  still be carried out, if it starts within about 3 s.
