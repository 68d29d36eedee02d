import ./sail { ReinforcedArea }
import ./samples { mainsail, patch, triangle }

fn left_by(cut: Cut, areas: [ReinforcedArea] = []) -> Edges? {
  cut.applied_to(mainsail(triangle(8000, 10_000, 6000), areas))
}

expect left_by(Cut(:leech, 3000, 4000)) == triangle(4000, 5000, 3000)
expect left_by(Cut(:foot, 4000, 5000)) == triangle(4000, 5000, 3000)
expect left_by(Cut(:luff, 5000, 3000)) == triangle(4000, 5000, 3000)

// A cut may start at a corner, but not past one.
expect left_by(Cut(:leech, 3000, 8000)) == triangle(8000, 8544, 3000)
expect left_by(Cut(:leech, 3000, 8001)) is none
expect left_by(Cut(:leech, 6001, 4000)) is none

// This would leave a sliver whose edges measure 8000, 1 and 7999.
expect left_by(Cut(:foot, 8000, 1)) is none

test "a cut passes an uncuttable area on either side, but never through it or within 5 mm" {
  reef = patch([(100, 2000), (3000, 2000), (3000, 2400), (100, 2400)])
  height = 4 * each(1..2000)
  level_cut = Cut(:foot, 8000 - height, 10_000 - height * 5 / 4)
  expect (left_by(level_cut, [reef]) is none) == (1995 <= height <= 2405)
  expect left_by(level_cut, [ReinforcedArea { ..reef, uncuttable: false }]) is not none
}

test "every uncuttable area counts, and so does a cut between an area's corners" {
  far_away = patch([(0, 7000), (100, 7000), (0, 7500)])
  batten = patch([(200, 100), (220, 100), (220, 5000)])
  expect left_by(Cut(:foot, 4000, 5000), [far_away]) is not none
  expect left_by(Cut(:foot, 4000, 5000), [far_away, batten]) is none
}
