import ./boat { NeededFittings }
import ./sail { SailType }
import ./samples { mainsail, patch, sample_rates, sloop, triangle }

fn offer_for(edges: Edges, boat: Boat = sloop()) -> Offer {
  Offer(mainsail(edges), boat, sample_rates)
}

fn jobs(offer: Offer) -> List<Work> { offer.quote.alterations.map(line => line.work.value) }

test "a sail that fits as it is costs just its price" {
  offer = offer_for(triangle(7600, 8099, 2800))
  expect offer.kind == :direct and offer.fill_percent == 88 and offer.area_m2 == 10.64
  expect offer.quote.alterations.is_empty() and offer.quote.total_cents == 40_000
}

test "only the fittings that the boat needs and the sail lacks are replaced" {
  needed = NeededFittings { head: :ring, tack: :ring, luff: :hanks, foot: :plain }
  offer = offer_for(triangle(7600, 8099, 2800), Boat { ..sloop(), fittings: needed })
  expect offer.kind == :new_fittings
  expect jobs(offer) == [
    :corner_fitting(CornerWork { corner: :head, fitting: :ring }),
    :edge_fitting(EdgeWork { edge: :luff, fitting: :hanks, length_mm: 7600 }),
  ]
  expect offer.quote.total_cents == 40_000 + 3500 + 9120
}

test "a sail's type changes nothing unless the boat gives the other" {
  types: List<SailType?> = [none, :main, :jib]
  (recorded, wanted) = (each(types), each(types))
  sail = Sail { ..mainsail(sloop().space), sail_type: recorded }
  boat = Boat { ..sloop(), sail_type: wanted }
  if (recorded, wanted) is (some(:main), some(:jib)) | (some(:jib), some(:main)) {
    expect Offer(sail, boat, sample_rates) fails :wrong_type
  } else {
    expect Offer(sail, boat, sample_rates) == offer_for(sloop().space)
  }
}

test "the cloth's weight has to be in the boat's range, which includes its ends" {
  space = sloop().space
  expect offer_for(space, Boat { ..sloop(), min_cloth_gsm: 281 }) fails :cloth_too_light
  expect offer_for(space, Boat { ..sloop(), max_cloth_gsm: 279 }) fails :cloth_too_heavy
  expect offer_for(space, Boat { ..sloop(), min_cloth_gsm: 280, max_cloth_gsm: 280 }).kind
    == :direct
}

test "a sail has to fill as much of the space as the customer asked" {
  half_height = triangle(4000, 5000, 3000)
  expect offer_for(half_height, Boat { ..sloop(), min_fill_percent: 51 }) fails :too_small
  expect offer_for(half_height, Boat { ..sloop(), min_fill_percent: 50 }).fill_percent == 50
}

test "an oversized sail gets a new leech, and a new fitting at each end of it" {
  offer = offer_for(triangle(9000, 9657, 3500))
  expect offer.kind == :recut and offer.cut == Cut(:leech, 3000, 8000)
  expect offer.edges == sloop().space and offer.fill_percent == 100
  expect jobs(offer) == [
    :cut(CutWork { edge: :leech, length_mm: 8544 }),
    :corner_fitting(CornerWork { corner: :head, fitting: :headboard }),
    :corner_fitting(CornerWork { corner: :clew, fitting: :ring }),
  ]
  expect offer.quote.total_cents == 40_000 + (6000 + 12_816) + 9000 + 3500
}

// Any of its three edges could be replaced, to leave the same sail.
const twice_the_space = triangle(16_000, 17_088, 6000)

test "of cuts that leave as much sail, the cheapest is offered" {
  expect offer_for(twice_the_space).cut?.new_edge == Edge.foot
}

// The tack is square, so the area is in proportion to the foot.
fn with_foot(foot_mm: Int, price_cents: Int) -> Offer {
  leech_mm = F64(foot_mm).hypot(10_000.0).round().to_int_clamped(1, 100_000)
  sail = Sail { ..mainsail(triangle(10_000, leech_mm, foot_mm)), price_cents }
  boat = Boat { name: "any", space: triangle(12_000, 13_000, 5000), min_fill_percent: 1 }
  Offer(sail, boat, sample_rates)
}

test "a cheaper result wins if it's exactly 1% smaller, and not if it's any smaller than that" {
  largest = with_foot(3000, 500)
  (just_within, just_beyond) = (with_foot(2970, 499), with_foot(2969, 1))
  expect 100 * just_within.twice_area() == 99 * largest.twice_area()
  expect best_of(each([largest, just_beyond], [just_beyond, largest])) == largest

  // The 1% is measured from the largest, and not from one that's itself within 1% of that.
  offers = [largest, just_within, just_beyond]
  expect best_of(each(copy offers, offers.reversed())) == just_within
}

// A new leech would fill the space. A new foot is cheaper, and leaves 99% of that, or 98.97%.
expect offer_for(triangle(16_000, 17_067, 5940)).cut?.new_edge == Edge.foot
expect offer_for(triangle(16_000, 17_067, 5939)).cut?.new_edge == Edge.leech

test "a much larger result wins over a cheaper one" {
  sail = mainsail(triangle(9000, 9657, 3500))
  offer = Offer(sail, sloop(), sample_rates)
  new_foot = search.largest_cut(sail, sloop().space, :foot) else panic("there's a cut")
  cheaper = recut_offer(new_foot, sail, sloop(), sample_rates) else panic("that fits too")
  expect cheaper.quote.total_cents < offer.quote.total_cents and cheaper.fill_percent < 99
}

test "uncuttable areas can force a new luff, which needs its slides again" {
  long_batten = patch([(10, 12_000), (30, 12_000), (30, 7000)])
  above_boom = patch([(2000, 10), (2000, 30), (20, 9000)])
  offer = Offer(mainsail(twice_the_space, [long_batten, above_boom]), sloop(), sample_rates)
  expect offer.cut?.new_edge == Edge.luff
  expect jobs(offer).has(:edge_fitting(EdgeWork { edge: :luff, fitting: :slides, length_mm: 8000 }))
}

test "a sail isn't offered if every cut that fits would cross an uncuttable area" {
  across = patch([(0, 8900), (3400, 0), (0, 0)])
  sail = mainsail(triangle(9000, 9657, 3500), [across])
  expect Offer(sail, sloop(), sample_rates) fails :no_cut_fits
}

test "a sail isn't offered if too little of it is left" {
  tall_and_thin = triangle(20_000, 20_100, 2000)
  expect offer_for(tall_and_thin) fails :no_cut_fits
  expect offer_for(tall_and_thin, Boat { ..sloop(), min_fill_percent: 60 }).fill_percent == 66
}

test "a customer who wants the space filled is offered the cut that leaves exactly that" {
  (edges, space, exact) = each(
    (triangle(8127, 9522, 3422), triangle(8127, 8592, 3004), Cut(:foot, 8127, 8592)),
    (triangle(13_268, 13_183, 3819), triangle(11_225, 11_240, 3819), Cut(:leech, 3819, 11_225)),
    (triangle(18_495, 20_143, 6857), triangle(12_522, 13_659, 5036), Cut(:luff, 13_659, 5036)),
  )
  expect exact.applied_to(mainsail(edges)) == space

  offer = offer_for(edges, Boat { name: "any", space, min_fill_percent: 100 })
  expect offer.cut == exact and offer.edges == space and offer.fill_percent == 100
}

test "any sail and boat get an offer or a reason, and a recut sail needs no second cut" (
  edges: Edges,
  boat: Boat,
) {
  open_minded = Boat { ..boat, min_cloth_gsm: 1, max_cloth_gsm: 2000 }
  offer = offer_for(edges, open_minded) catch Mismatch(_) { return }
  finished = Sail { ..mainsail(offer.edges), fittings: offer.fittings }
  expect Offer(finished, open_minded, sample_rates).kind == :direct
}

test "no size of sail, boat or rate overflows, with an uncuttable patch in each corner" (
  edges: Edges,
  space: Edges,
  rates: Rates,
) {
  outline = edges.shape()
  patches = Corner.all.map(corner => {
    point = outline.corner(corner)
    patch([(point.x_mm, point.y_mm), (point.x_mm + 9, point.y_mm), (point.x_mm, point.y_mm + 9)])
  })

  boat = Boat { name: "any", space, min_fill_percent: 1 }
  offer = Offer(mainsail(edges, patches), boat, rates) catch Mismatch(_) { return }
  expect offer.quote.total_cents >= 40_000
}
