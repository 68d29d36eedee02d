# Notes

## Open questions
- **May a sail be raised off its tack, or turned so that another edge is its luff?** Not for now. It
  is hoisted with its tack at the space's tack and its luff along the space's luff.
- **How small may a matching sail be?** The spec doesn't say, and any sail fits if enough is cut off.
  So each boat gives the least share of its space that a sail must fill, which is 70% by default.
- **Which cut is offered, when several would do?** The one that leaves the most sail, even if a
  smaller result would be cheaper.
- **Should customers sign themselves up?** For now staff add each account, and hand out its token.

## Rules that must always hold
1. A recut sail lies entirely within its original outline.
2. A cut never crosses an area that's marked as uncuttable.
3. A sail whose edges can't form a triangle is refused.
4. Each quote equals the sail's price plus its listed alterations.
5. A sail that's offered for my boat fits it, once the listed work is done.
6. Only staff change the stock and the prices, and no other customer sees or changes my boats.
