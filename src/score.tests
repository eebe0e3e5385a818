test "the lowest score wins, and a tie goes to the simpler shape" {
  expect Scores { absent: 3.0, straight: 2.0, curved: 1.0 }.winner() == :curved
  expect Scores { absent: 3.0, straight: 2.0, curved: 2.0 }.winner() == :straight
  expect Scores { absent: 2.0, straight: 2.0, curved: 2.0 }.winner() == :absent
  expect Scores { absent: 1.0, straight: 3.0, curved: 2.0 }.winner() == :absent
  expect Scores { absent: 2.0, straight: 3.0, curved: 1.0 }.winner() == :curved
  expect Scores { absent: 2.0, categorical: 1.0 }.winner() == :categorical
  expect Scores { absent: 2.0, categorical: 2.0 }.winner() == :absent
}

test "a split has to beat the best shared shape, absent included, and loses a tie" {
  for shared in [
    Scores { absent: 2.0, straight: 3.0, curved: 4.0 },
    Scores { absent: 3.0, straight: 2.0, curved: 4.0 },
    Scores { absent: 3.0, curved: 2.0 },
  ] {
    expect Scores { ..shared, split: 2.0 }.winner() == shared.winner()
    expect Scores { ..shared, split: 1.9 }.winner() == :split
    expect Scores { ..shared, split: 1.9 }.shared() == 2.0
  }
}

test "scores print a split only if they have one" {
  scores = Scores { absent: 1.0, straight: 2.5 }
  start = `Scores { absent: 1, straight: some(2.5), categorical: none, curved: none`
  expect "{scores}" == start + " }"
  expect "{Scores { ..scores, split: -3.0 }}" == start + ", split: some(-3) }"
}

test "a score worked out by hand" {
  // 100 ln 0.25 = -138.629, and the penalty is 2.8 * 9 * 100 / 90 + 3 ln 100 = 41.816.
  expect Scorer { row_count: 100, strictness: 1.0 }.score(0.75, 9.0, 3).is_near(-96.814, 1e-3)
  expect Scorer { row_count: 100, strictness: 2.0 }.score(0.75, 9.0, 3).is_near(-54.998, 1e-3)
}

test "there's no room for terms that could match every row" {
  expect not Scorer { row_count: 2, strictness: 1.0 }.has_room_for(1.0)
  expect Scorer { row_count: 3, strictness: 1.0 }.has_room_for(1.0)
  expect Scorer { row_count: 1, strictness: 1.0 }.score(0.0, 0.0, 0).is_finite()
}
