// Shortcuts for filling in a score sheet.

// Shares `points` as evenly as it can among the nights that are `chosen`, on top of their scores.
// The earliest nights get any odd points.
pub fn spread(scores: [Int], points: Size, chosen: [Bool]) -> List<Int> {
  require chosen.size == scores.size

  var spread_out = List<Int>(), points_left = points, nights_left = chosen.count(it => it)
  for i, score in scores {
    extra = if chosen[i] { points_left.ceil_div(nights_left) } else { 0 }
    spread_out.push(score + extra)
    points_left -= extra
    if chosen[i] { nights_left -= 1 }
  }

  spread_out
}

expect spread([5, 0, 0, 2], 8, [true, false, true, true]) == [8, 0, 3, 4]
expect spread([0, 0, 0], 1, [false, true, true]) == [0, 1, 0]
expect spread([4, 0], 9, [false, false]) == [4, 0]
