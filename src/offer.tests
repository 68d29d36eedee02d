import ./boat { NeededFittings }
import ./samples { mainsail, sample_rates, sloop, triangle }

fn offer_for(edges: Edges, boat: Boat = sloop()) -> Offer {
  Offer(mainsail(edges), boat, sample_rates)
}

fn jobs(offer: Offer) -> List<Work> { offer.quote.alterations.map(line => line.work.value) }

test "a sail that fits as it is costs just its price" {
  offer = offer_for(triangle(7600, 8099, 2800))
  expect offer.kind == :direct and offer.fill_percent == 88 and offer.area_m2 == 10.64
  expect offer.quote.alterations.is_empty() and offer.quote.total_cents == 40_000
}

test "only the fittings that the boat needs and the sail lacks are replaced" {
  needed = NeededFittings { head: :ring, tack: :ring, luff: :hanks, foot: :plain }
  offer = offer_for(triangle(7600, 8099, 2800), Boat { ..sloop(), fittings: needed })
  expect offer.kind == :new_fittings
  expect jobs(offer) == [
    :corner_fitting(CornerWork { corner: :head, fitting: :ring }),
    :edge_fitting(EdgeWork { edge: :luff, fitting: :hanks, length_mm: 7600 }),
  ]
  expect offer.quote.total_cents == 40_000 + 3500 + 9120
}

test "the cloth's weight has to be in the boat's range, which includes its ends" {
  space = sloop().space
  expect offer_for(space, Boat { ..sloop(), min_cloth_gsm: 281 }) fails :cloth_too_light
  expect offer_for(space, Boat { ..sloop(), max_cloth_gsm: 279 }) fails :cloth_too_heavy
  expect offer_for(space, Boat { ..sloop(), min_cloth_gsm: 280, max_cloth_gsm: 280 }).kind
    == :direct
}

test "a sail has to fill as much of the space as the customer asked" {
  half_height = triangle(4000, 5000, 3000)
  expect offer_for(half_height, Boat { ..sloop(), min_fill_percent: 51 }) fails :too_small
  expect offer_for(half_height, Boat { ..sloop(), min_fill_percent: 50 }).fill_percent == 50
}

expect offer_for(triangle(9000, 9657, 3500)) fails :does_not_fit
