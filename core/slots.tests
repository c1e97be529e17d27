// Each chosen slot's path, band, start and margin.
fn chosen(
  scores: Scores,
  length: ContactMinutes,
  gap: GapMinutes,
  wanted: SuggestionCount,
) -> List<(Int, Int, Int, Int)> {
  choose(scores, scores[0][0].size, Request { length, gap, wanted })
    .map(slot => (Int(slot.path), Int(slot.band), Int(slot.start), Int(slot.margin)))
}

test "a slot is as good as its worst minute, and has no unusable one" {
  expect chosen([[[99, 99, -1, 99, 5, 99, 6, 7, 8]]], 3, 0, 1) == [(0, 0, 5, 6)]
  expect chosen([[[99, 99, -1, 99, 99]]], 3, 0, 1).is_empty()
}

test "a margin of 0 is still a slot, and one may fill the range but not outlast it" {
  expect chosen([[[0, 0, 0]]], 3, 0, 5) == [(0, 0, 0, 0)]
  expect chosen([[[9, 9, 9]]], each(4, 5, 1440), 0, 5).is_empty()
}

test "a slot keeps to one path and band" {
  expect chosen([[[9, -1], [-1, 9]], [[-1, 9], [9, -1]]], 2, 0, 5).is_empty()
}

test "ties go to the earlier start, then the first path, and then the first band" {
  expect chosen([[[1, 5]], [[5, 1]]], 1, 0, 2) == [(1, 0, 0, 5), (0, 0, 1, 5)]
  expect chosen([[[1], [5], [5]], [[5], [5], [5]]], 1, 0, 2) == [(0, 1, 0, 5)]
}

test "the gap is kept on both sides of each earlier slot, whatever the path and band" {
  scores: Scores = [[[1, 1, 1, 1, 1, 9, 9, 1, 1, 1, 1, 1]], [[2, 3, 4, 5, 6, 7, 8, 7, 6, 5, 4, 3]]]
  expect chosen(scores, 2, 0, 3) == [(0, 0, 5, 9), (1, 0, 7, 6), (1, 0, 3, 5)]
  expect chosen(scores, 2, 1, 9) == [(0, 0, 5, 9), (1, 0, 8, 5), (1, 0, 2, 4)]
  expect chosen(scores, 2, 3, 9) == [(0, 0, 5, 9), (1, 0, 10, 3), (1, 0, 0, 2)]
  expect chosen(scores, 2, each(4, 10_080), 9) == [(0, 0, 5, 9)]
}

test "the slots of one minute are in order of margin, path and band" {
  expect slots_from([[[3], [-1], [7]], [[7], [3], [3]]], 0, 1).map(slot => (slot.path, slot.band))
    == [(0, 2), (1, 0), (0, 0), (1, 1), (1, 2)]
}

test "joining shorter runs finds each run's worst score" (row: List<Score>) {
  for length in 1..=min(row.size, 1440) {
    expect worst_by_start(row, length).map(score => some(score))
      == List.filled_by(row.size - length + 1, start => row[start..start + length].min())
  }
}

test "a stretch ends at an unusable minute, or at an end of the range" {
  row: List<Score> = [0, 5, -1, 0, 9, 0, -1, 3]
  expect [0, 1, 3, 4, 5, 7].map(start => stretch_of(row, start))
    == [(0, 1), (0, 1), (3, 5), (3, 5), (3, 5), (7, 7)]
}
