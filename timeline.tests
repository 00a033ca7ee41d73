const forever = u32.max_value()

test "five versions that follow each other fit, in any order" {
  var timeline = Timeline()
  for n in each([1, 2, 3, 4, 5], [5, 4, 3, 2, 1], [1, 3, 5, 2, 4]) {
    expect timeline.add(Period { first: u32(n * 10), last: u32(n * 10 + 9) }, u32(n))
  }

  expect not timeline.add(Period { first: 60, last: 69 }, 6)
  for day in 0..80 {
    expect timeline.rank_on(u32(day)) == (if 10 <= day < 60 { u32(day / 10) } else { no_rank })
  }
}

test "an open end takes no room" {
  var timeline = Timeline()
  for n in 1..=5 {
    expect timeline.add(Period { first: u32(n), last: u32(n) }, u32(n))
  }

  expect timeline.add(Period { first: 0, last: 0 }, 0)
  expect timeline.add(Period { first: 6, last: forever }, 6)
  for day in 0..=6 { expect timeline.rank_on(u32(day)) == u32(day) }
}

type EarlyDay = Int where 0 <= it < 12

test "each day has the one period that was accepted for it" (ends: List<(EarlyDay, EarlyDay?)>) {
  var timeline = Timeline(), wanted = [no_rank; 30]
  for rank, (first, length) in ends {
    period = Period { first: u32(first), last: length.map(n => u32(first + n / 4)) else forever }
    if timeline.add(period, u32(rank)) {
      for day in first..=min(Int(period.last), 29) {
        expect wanted[day] == no_rank
        wanted[day] = u32(rank)
      }
    } else {
      expect rank > 0
    }

    for day in 0..30 { expect timeline.rank_on(u32(day)) == wanted[day] }
  }
}
