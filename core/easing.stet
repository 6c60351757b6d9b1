// Spreads padding over stretches of a column that have links of their own.
//
// A text and its translation may be linked verse by verse, beside a long note that's linked only at
// its ends. With every anchor as high as it can be, all the padding for the note lands in one gap,
// after the last verse. So anchors with room below them are moved down by their share of it.
// Tangles move as a whole, and no column gets longer.

import ./input { Link }
import ./leveling { Leveled }
import ./sheet { Sheet }
import ./tangles

// The gaps of a column between an anchor in one tangle and the next anchor, in another.
data Spring { above: Size, below: Size, padding: Int, stretch: Int }

// How far a tangle can move down, and the stretch between it and whatever stops it.
data Room { length: Int, stretch: Int }

const no_room = Room { length: 0, stretch: 0 }

// Returns the new top of each anchor.
pub fn ease(sheet: Sheet, links: [Link], leveled: Leveled) -> List<Int?> {
  tangled = tangles.tangles(sheet, links, leveled.kept)
  tangle = tangled.labels
  var springs = List<Spring>(), pinned = List<Size>()
  for column, head in sheet.heads {
    pinned.push(tangle[head])
    var above = head, above_top = 0
    for node in head + 1..sheet.end(column) {
      top = leveled.tops[node] else continue
      if tangle[above] != tangle[node] {
        springs.push(Spring {
          above: tangle[above],
          below: tangle[node],
          padding: top - above_top - sheet.distance(above, node),
          stretch: sheet.stretch(above, node),
        })
      }

      (above, above_top) = (node, top)
    }

    pinned.push(tangle[above])
  }

  drops = share_rooms(springs, find_rooms(tangled.count, springs, pinned))
  List.filled_by(sheet.size(), node => leveled.tops[node].map(top => top + drops[tangle[node]]))
}

// Goes from the bottom up. A tangle with no anchors has no room.
fn find_rooms(tangle_count: Size, springs: [Spring], pinned: [Size]) -> List<Room> {
  var rooms = List<Room?>.filled(tangle_count, none)
  for tangle in pinned { rooms[tangle] = no_room }
  for spring in springs.sorted_by(spring => -spring.above) {
    beyond = rooms[spring.below] else panic("an anchor is pinned or has a spring below it")
    length = spring.padding + beyond.length
    if rooms[spring.above] is some(known) and known.length <= length { continue }
    stretch = if length == 0 { 0 } else { spring.stretch + beyond.stretch }
    rooms[spring.above] = Room { length, stretch }
  }

  rooms.map(room => room else no_room)
}

// Goes from the top down, and returns how far each tangle moves. It goes as far as the ones above
// push it, and then splits the room that's left between the gaps above it and those below.
fn share_rooms(springs: [Spring], rooms: [Room]) -> List<Int> {
  var drops = List.filled(rooms.size, 0)
  from_top = springs.sorted_by(spring => spring.below)
  for into in from_top.chunks_by(spring => spring.below) {
    tightest = into.max_by(spring => drops[spring.above] - spring.padding) else continue
    pushed = drops[tightest.above] - tightest.padding
    room = rooms[tightest.below]
    share =
      (room.length - pushed).mul_div(tightest.stretch, tightest.stretch + room.stretch, :floor)
    drops[tightest.below] = pushed + (share else panic("a spring between tangles has stretch"))
  }

  drops
}
