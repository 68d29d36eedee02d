# Notes

## Rules that must always hold
### Sails and offers
1. A sail whose edges can't form a triangle is refused.
2. A recut sail lies entirely within its original outline, and its cut never crosses an area that's
   marked as uncuttable.
3. Each quote equals the sail's price plus its listed alterations.
4. A sail that's offered for a boat isn't recorded as the other type, and fits once the listed work is
   done and it's raised as its offer says. One that fits uncut, raised or not, is never offered with a cut.

### Orders
5. No sail is promised or sold twice, even when requests arrive together at different copies of the
   server.
6. An order is the true offer for its boat and sail when it was placed, with the total and any edges,
   cloth weight or fittings that its customer sent. Only its status ever changes, even when it's
   reopened, and it's never removed.
7. When an order is reopened, its copy of the sail is the sail in stock, apart from its name and price.

### Access
8. Only staff change the stock and the prices, and no customer sees or changes another's boats.
9. Only its customer and staff can see or change an order, and only staff can reopen one.
10. Only the current `ADMIN_TOKEN` signs in as account 1. Once any token has been ended or replaced, no
    request that's sent with it afterwards is accepted.
11. Every account that can sign in is shown as able to, with its true role, on a list that only staff
    can read.

## Other rules
### Sails and boats
- Lengths are whole millimetres, from 1 mm to 100 m. Edges that lie flat, such as 3, 5 and 8 m, aren't
  a triangle. A boat's space has to be one too.
- Edges are straight: roach and luff curve aren't recorded.
- A correction replaces the whole sail or boat, so one that leaves out `sail_type` removes the type.
- A reinforced area is a polygon of 3 to 16 points, and a sail has up to 32. It's refused if a point
  is more than 25 mm off the sail, at an edge or a corner. Past a slanting edge the limit is less,
  but at least 17 mm.
- A sail that an earlier build saved with an area further past a corner stays in stock. Once that area
  has been corrected it can't be put back, even to reopen an order.
- A customer may have 100 boats.

### Fits and cuts
- A sail is never turned. Its luff is along the space's luff, and its tack is at the space's tack
  unless it's raised. So one with three short enough edges still doesn't fit if its clew is behind the
  space, or further below it than raising makes up for.
- Only the clew has an allowance for rounding, so a luff that's 1 mm too long doesn't fit uncut.
- A cut has to leave a triangle, so it keeps one corner and replaces the opposite edge. It allows
  nothing for the hem.
- A cut's two ends need new corner fittings, even if it starts at an old corner. A new luff or foot
  needs its fitting again, unless it's to be `plain`.
- An uncuttable area may be removed whole, with the offcut. The offer doesn't say so, and its quote has
  nothing for reinforcing the new corners. An area that isn't uncuttable changes neither the cut nor
  its cost.
- If several reasons for no match apply, `taken` is given first, then `wrong_type`, the cloth's weight
  and `too_small`, which is about the uncut sail. One that would be too small only once it's cut gets
  `no_cut_fits`.

### Quotes
- Money is in cents of the loft's one currency, and no price or rate is over 100,000,000. When an
  alteration's cost is rounded, half a cent goes up.
- A new database starts with sample rates, which staff should replace.
- A quote is worked out afresh from today's stock and rates. It isn't saved and reserves nothing
  until it's ordered. Staff delete a sail that's sold without an order.
- Matches that cost the same are in the order that their sails were recorded.
- A page of matches has up to 50, or up to its `limit`. A `limit` that isn't from 1 to 200 gets 400, as
  does a negative `offset`.

### Orders
- An order's `total_cents` and `cloth_gsm` may be any whole number, so a negative one gets
  `quote_changed`. `edges` that no sail could have get 400, and a null counts as left out.
- Staff may order for their own boats. The limit of five `placed` orders counts just their own, and
  they cancel those as they would anyone's.
- An order or a step that's repeated under its `idempotency-key` gets the first reply, with the status
  that it had then, even if the boat or the sail has since gone.
- A sail that staff record afresh is a different sail, so an order for the old one can't be reopened.
- Renaming a reinforced area, or listing the areas or their points in another order, is a correction
  that stops a reopening.

### Access
- The number of boats is no secret, and nor is that of orders. Each kind is numbered in one series, so
  a new one's id tells its owner about how many came before it.
- Staff add each account, and are trusted to issue its tokens, though they could sign in with one and
  act as that customer.
- Requests aren't limited. A customer who asks for matches 100 times at once slows everyone's, and
  each `idempotency-key` that they send takes about 500 bytes for a day, or more with an order's
  reply. They may order and cancel any number of times, and each order keeps its own copy of the sail.
- Issuing or ending a token takes effect each time, even under an `idempotency-key` that was used before.
- While a member of staff has no token, even a request that they sent earlier can't issue or end
  one. It gets 401. Any other request that's on its way when its token is ended or replaced may
  still be carried out, if it starts within about 3 s.
