// It keeps pace up to 10, waits until 30, and then goes at a third of the pace.
fn waiting() -> Track {
  stops = [Stop { position: 10, offset: 10 }, Stop { position: 30, offset: 10 }]
  Track(stops, Stop { position: 60, offset: 20 })
}

test "a column moves evenly between its stops" {
  track = waiting()
  expect [5, 10, 20, 30, 32, 33, 59].map(at => track.offset_at(at)) == [5, 10, 10, 10, 10, 11, 19]
}

test "an offset's position is the first that gives it" {
  track = Track([Stop { position: 7, offset: 3 }, Stop { position: 9, offset: 3 }], Stop {
    position: 30,
    offset: 11,
  })

  for offset in 1..=11 {
    position = track.position_of(offset)
    expect track.offset_at(position) == offset and track.offset_at(position - 1) == offset - 1
  }
}

test "going past an end is the same as reaching it" {
  track = waiting()
  expect track.offset_at(Int.min_value()) == 0 and track.offset_at(Int.max_value()) == 20
  expect track.position_of(Int.min_value()) == 0 and track.position_of(Int.max_value()) == 60
}
