import ./samples { sample_rates }

expect Quote(40_000, [], sample_rates).total_cents == 40_000
expect by_length(1, 499) == 0 and by_length(1, 500) == 1

expect CornerFitting.all.map(fitting => sample_rates.each(fitting)) == [3500, 2500, 9000]

expect EdgeFitting.all.map(fitting => sample_rates.per_metre(fitting))
  == [600, 1800, 1400, 1200, 2200]

test "a quote lists each job with its cost, and adds them to the price" {
  quote = Quote(
    40_000,
    [
      :cut(CutWork { edge: :luff, length_mm: 8001 }),
      :corner_fitting(CornerWork { corner: :head, fitting: :headboard }),
      :edge_fitting(EdgeWork { edge: :luff, fitting: :hanks, length_mm: 8001 }),
    ],
    sample_rates,
  )
  expect quote.alterations.map(line => line.cost_cents) == [18_002, 9000, 9601]
  expect quote.total_cents == 76_603
  expect json.encode(quote.alterations[0])
    == `{"work":"cut","cost_cents":18002,"edge":"luff","length_mm":8001}`
}
