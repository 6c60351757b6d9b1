// How one column scrolls as a position that all the columns share goes from 0 to its end.

// At positions[i] the column is scrolled by offsets[i], and it moves evenly in between.
pub type Track { positions: List<Int>, offsets: List<Int> }
  claim @positions.size == @offsets.size
    and rises_from_zero(@positions)
    and rises_from_zero(@offsets)
  claim keeps_in_step(@positions, @offsets)

// The column never moves faster than the position. On its last leg it moves, unless it can't
// scroll.
spec fn keeps_in_step(positions: [Int], offsets: [Int]) -> Bool {
  last = offsets.size - 1
  0 < last < positions.size
    and (offsets[last - 1] < offsets[last] or offsets[last] == 0)
    and every j in 0..offsets.size {
      every i in 0..j { offsets[j] - offsets[i] <= positions[j] - positions[i] }
    }
}

spec fn rises_from_zero(values: [Int]) -> Bool {
  values.size > 0 and values[0] == 0 and every j in 0..values.size {
    every i in 0..j { values[i] <= values[j] }
  }
}

pub data Stop { position: Int, offset: Int }

// The stops are in order, and between the start and the end. From one to another, the column has no
// further to go than the position has.
pub spec fn lead_to(stops: [Stop], end: Stop) -> Bool {
  0 <= end.offset <= end.position
    and stops.all(stop => 0 <= stop.offset <= stop.position and stop.offset < end.offset)
    and stops.all(stop => leads_to(stop, end))
    and every j in 0..stops.size {
      every i in 0..j { leads_to(stops[i], stops[j]) }
    }
}

pub spec fn leads_to(stop: Stop, later: Stop) -> Bool {
  0 <= later.offset - stop.offset <= later.position - stop.position
}

pub fn Track.new(stops: [Stop], end: Stop) -> Track {
  proved require lead_to(stops, end)
  claim result.last_position() == end.position and result.last_offset() == end.offset
  claim every at, stop in stops {
    result.passes(stop.position, stop.offset)
      and (result.arrives(stop.position, stop.offset)
        or stop.offset == (stops.get(at - 1)?.offset else 0))
  }

  all = [Stop { position: 0, offset: 0 }] + stops + [end]
  Track { positions: all.map(stop => stop.position), offsets: all.map(stop => stop.offset) }
}

// It has a stop at this position and offset.
pub spec fn Track.passes(self, position: Int, offset: Int) -> Bool {
  any at in 1..@offsets.size - 1 { @positions[at] == position and @offsets[at] == offset }
}

// The same, and no earlier stop has that offset.
pub spec fn Track.arrives(self, position: Int, offset: Int) -> Bool {
  any at in 1..@offsets.size - 1 {
    @positions[at] == position and @offsets[at - 1] < @offsets[at] == offset
  }
}

pub fn Track.last_position(self) -> Int { @positions[@positions.size - 1] }
pub fn Track.last_offset(self) -> Int { @offsets[@offsets.size - 1] }

pub fn Track.offset_at(self, position: Int) -> Int {
  claim 0 <= result <= @last_offset()
  claim if position < @last_position() { result < @last_offset() or @last_offset() == 0 }
  claim if position <= 0 {
    result == 0
  } else if position >= @last_position() {
    result == @last_offset()
  }

  follow(@positions, @offsets, position, :floor)
}

// This rounds the other way, so that offset_at gives the same offset back.
pub fn Track.position_of(self, offset: Int) -> Int {
  claim 0 <= result <= @last_position()
  claim if 0 <= offset < @last_offset() { result < @last_position() }
  claim if offset <= 0 {
    result == 0
  } else if offset >= @last_offset() {
    result == @last_position()
  }

  follow(@offsets, @positions, offset, :ceiling)
}

// Reads the line through the points (xs[i], ys[i]), which is flat beyond its ends.
fn follow(xs: [Int], ys: [Int], x: Int, rounding: Round) -> Int {
  if x <= 0 { return 0 }
  if x >= xs[xs.size - 1] { return ys[ys.size - 1] }
  next = xs.partition_point(each => each < x)
  rise = (ys[next] - ys[next - 1]).mul_div(x - xs[next - 1], xs[next] - xs[next - 1], rounding)
  ys[next - 1] + (rise else panic("a part of the rise fits"))
}

pub proof fn never_goes_back(track: Track, earlier: Int, later: Int) {
  require earlier <= later

  claim track.offset_at(earlier) <= track.offset_at(later)
  claim track.position_of(earlier) <= track.position_of(later)

  // Both ways read the same line, with its axes swapped.
  line_rises(track.positions, track.offsets, earlier, later, :floor)
  line_rises(track.offsets, track.positions, earlier, later, :ceiling)
}

pub proof fn gives_offset_back(track: Track, offset: Int) {
  require 0 <= offset <= track.last_offset()

  claim track.offset_at(track.position_of(offset)) == offset
}

pub proof fn keeps_its_stops(track: Track, position: Int, offset: Int) {
  claim if track.passes(position, offset) { track.offset_at(position) == offset }
  claim if track.arrives(position, offset) and offset < track.last_offset() {
    track.position_of(offset) == position
  }
}

proof fn line_rises(xs: List<Int>, ys: List<Int>, a: Int, b: Int, rounding: Round) {
  require xs.size == ys.size, rises_from_zero(xs), rises_from_zero(ys)
  require a <= b, rounding is :floor | :ceiling

  claim follow(xs, ys, a, rounding) <= follow(xs, ys, b, rounding)
}
