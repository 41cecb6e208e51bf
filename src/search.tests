fn staircase(values: [u16], cap: Int) -> Int {
  values.sum(value => (cap * value / 65_536).ceil_div(257))
}

fn highest_fit(
  room_ua: Size,
  ceiling: Scale,
  clues: Clues,
  current_at: fn(Scale) -> Int,
) -> Reading {
  var search = Search.new(room_ua, ceiling, clues)
  while not search.is_done() {
    cap = search.next_cap()
    search.record(cap, current_at(cap))
  }

  search.low
}

test "any clues lead to the highest cap that fits" (
  values: List<u16>,
  room: u8,
  ceiling: Scale,
  clues: Clues,
) {
  var tries = 0
  found = highest_fit(room, ceiling, clues, cap => {
    tries += 1
    staircase(values, cap)
  })

  expect found.cap <= ceiling and found.ua == staircase(values, found.cap) and found.ua <= room
  expect found.cap == ceiling or staircase(values, found.cap + 1) > room
  expect tries <= max_guesses + 17
}

test "lights of one color take two tries" {
  clues = Clues { guess: each(25_600, 25_800), cap_per_ua: 2.57, common_values: [65_535, 0, 0] }
  var tried = List<Int>()
  found = highest_fit(10_050, full_scale, clues, cap => {
    tried.push(cap)
    staircase([65_535; 100], cap)
  })

  expect found.cap == 25_701 and tried == [25_701, 25_702]
}
