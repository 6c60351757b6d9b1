// Scrolls unpadded columns together.
//
// The columns are padded as if for print, and a height on that page is the position that they all
// share. Each column maps it to an offset of its own. So a column that's too short to scroll still
// carries its neighbors' links across, and rounding doesn't build up from one column to the next.

part proofs/scrolling

import ./chains
import ./easing
import ./input { Block, Length, Link, clash }
import ./layout { Layout }
import ./leveling
import ./sheet { Sheet, opens_with_its_gaps }
import ./track { Stop, Track }

// What a column shows at a time. Linked blocks are level as they pass the reading line, which is
// measured from the top of the viewport.
pub data Viewport { height: Length, reading_line: Length = 0 }
  where reading_line <= height, "the reading line must be inside the viewport"

// An offset is how far a column is scrolled, from 0 up to its item of `ends`. A position is how far
// they're all scrolled, from 0 up to `length`, as a shared scroll bar would show it.
pub type ScrollMap {
  pub readonly layout: Layout,
  pub readonly ends: List<Int>,
  pub readonly length: Int,
  tracks: List<Track>,
}
  claim @ends.size == @tracks.size
  claim every column, each in @tracks {
    each.last_position() == @length and each.last_offset() == @ends[column] <= @length
  }

// Each block starts where the gaps and the blocks above it end.
pub spec fn are_unpadded(columns: [List<Block>], tops: [List<Int>]) -> Bool {
  tops.size == columns.size
    and every column, blocks in columns { is_unpadded(blocks, tops[column]) }
}

spec fn is_unpadded(blocks: [Block], tops: [Int]) -> Bool {
  tops.size == blocks.size and every at, top in tops { top == input.unpadded_top(blocks, at) }
}

// Each column scrolls until its bottom meets the viewport's, and not at all if it fits.
pub spec fn are_ends(columns: [List<Block>], viewport: Viewport, ends: [Int]) -> Bool {
  ends.size == columns.size and every column, blocks in columns {
    ends[column] == max(input.length_of(blocks) - viewport.height, 0)
  }
}

pub fn map_columns(columns: [List<Block>], links: [Link], viewport: Viewport) -> ScrollMap {
  proved require input.is_valid(columns, links)
  claim result.layout.accounts_for(links) and result.layout.has_true_bands(columns, links)
  claim chains.are_apart(links, result.layout.kept()) and result.layout.has_true_reasons(links)
  claim are_unpadded(columns, result.layout.tops) and are_ends(columns, viewport, result.ends)
  claim result.layout.keeps_the_heaviest(links)

  open = columns.map(blocks => opened(blocks))
  sheet = Sheet(open)
  proof opens_with_its_gaps(sheet, open)
  all_links = links + foot_links(columns)
  leveled = leveling.level(sheet, all_links)
  positions = easing.ease(sheet, all_links, leveled)
  proof feet_are_level(sheet, columns, links, all_links, leveled.kept, positions, columns.size - 1)
  length = shared_length(sheet, positions)

  var tops = List<List<Int>>(), ends = List<Int>(), tracks = List<Track>()
  for column, blocks in columns {
    invariant are_unpadded(columns[..column], tops) and are_ends(columns[..column], viewport, ends)

    prove is_opened(blocks, open[column])
    first = sheet.node(column, 0)
    tops.push(unpadded_tops(sheet, column, blocks))
    prove layout.bottom(blocks, tops[column]) == input.length_of(blocks)
    end = max(layout.bottom(blocks, tops[column]) - viewport.height, 0)
    last = Stop { position: length, offset: end }
    proof has_stops(sheet, positions, column, blocks, tops[column], viewport, last)
    ends.push(end)
    tracks.push(Track(find_stops(tops[column], positions[first..], viewport, last), last))
  }

  kept = leveled.kept.filter(id => id < links.size)
  proof feet_change_nothing(columns, links, all_links, leveled.kept)
  described = layout.describe(columns, links, kept, tops)
  proof chains.stays_heaviest(links, kept, described.kept())
  ScrollMap { layout: described, ends, length, tracks }
}

// Nothing is really padded, so every gap is open. Each stretches with the block above it, to keep
// the column's pace even. A last block with no height, the foot, marks where the column ends.
fn opened(blocks: [Block]) -> List<Block> {
  claim is_opened(blocks, result)

  var open = List<Block>(), height_above = 0
  footed = blocks + [Block { height: 0 }]
  for at, block in footed {
    invariant open.size == at and input.length_of(open) == input.length_of(footed[..at])
    invariant every done in 0..at {
      open[done].stretch > 0 and input.unpadded_top(open, done) == input.unpadded_top(footed, done)
    }

    open.push(Block { ..block, stretch: max(height_above + block.gap, 1) })
    height_above = block.height
  }

  open
}

spec fn is_opened(blocks: [Block], open: [Block]) -> Bool {
  open.size == blocks.size + 1
    and open.all(block => block.stretch > 0)
    and input.unpadded_top(open, blocks.size) == input.length_of(blocks)
    and every at in 0..blocks.size {
      input.unpadded_top(open, at) == input.unpadded_top(blocks, at)
    }
}

// Where the blocks of an opened column start on the screen.
fn unpadded_tops(sheet: Sheet, column: Int, blocks: [Block]) -> List<Int> {
  proved require has_tops(sheet, column, blocks)
  claim is_unpadded(blocks, result)

  first = sheet.node(column, 0)
  List.filled_by(blocks.size, at => sheet.distance(sheet.heads[column], first + at))
}

spec fn has_tops(sheet: Sheet, column: Int, blocks: [Block]) -> Bool {
  0 <= column < sheet.heads.size
    and sheet.heads[column] + blocks.size + 1 < sheet.count()
    and every at in 0..blocks.size {
      sheet.top_of(sheet.heads[column] + 1 + at) == input.unpadded_top(blocks, at)
    }
}

// These are below all the caller's links, so they're always kept.
fn foot_links(columns: [List<Block>]) -> List<Link> {
  List.filled_by(max(columns.size - 1, 0), column => {
    Link { column, left: columns[column].size, right: columns[column + 1].size, weight: 0 }
  })
}

// The position of the feet. A lone column's foot has no link, and so isn't an anchor.
fn shared_length(sheet: Sheet, positions: [Int?]) -> Int {
  proved require sheet.fits(positions), end_together(sheet, positions, sheet.heads.size - 1)
  proved require sheet.heads.size > 1 or sheet.has_only_heads(positions)
  claim is_within(sheet, positions, result)

  if sheet.heads.is_empty() { return 0 }
  foot = sheet.end(0) - 1
  length = positions[foot] else sheet.distance(sheet.heads[0], foot)
  prove every node, position in positions {
    sheet.top_of(node) <= length and (position else 0) <= length
  } by {
    column = sheet.column_of(node)
    own_foot = sheet.end_of(column) - 1
    prove node <= own_foot and sheet.column_of(own_foot) == column
  }

  length
}

// A stop puts a linked block on the reading line. There's none for a block that the column can't
// bring there, or only at one of its ends, since it has to leave and reach those with the others.
fn find_stops(tops: [Int], positions: [Int?], viewport: Viewport, end: Stop) -> List<Stop> {
  proved require are_rising(tops, positions, end.position), 0 <= end.offset <= end.position
  proved require can_reach(tops, positions, viewport, end)
  claim track.lead_to(result, end)

  var stops = List<Stop>()
  for block, top in tops {
    invariant every stop in stops {
      every later in block..tops.size {
        stop.offset <= tops[later] - viewport.reading_line
          and stop.position <= (positions[later] else end.position)
      }
    }

    offset = top - viewport.reading_line
    if positions[block] is some(position) and 0 < offset < end.offset {
      stops.push(Stop { position, offset })
    }
  }

  stops
}

// Returns every column's offset when this one is scrolled to `offset`. An offset past one of the
// column's ends, as in a bounce, counts as that end.
pub fn ScrollMap.offsets(self, column: Int, offset: Int) -> List<Int> {
  require 0 <= column < @ends.size
  claim never panics
  claim result.size == @ends.size
  claim every other, each in result { 0 <= each <= @ends[other] }
  claim if offset <= 0 {
    result.all(each => each == 0)
  } else if offset >= @ends[column] {
    result == @ends
  }

  claim if offset < @ends[column] { @is_under_way(result) }

  @offsets_at(@position_of(column, offset))
}

// Returns the shared position at which this column is scrolled to `offset`.
pub fn ScrollMap.position_of(self, column: Int, offset: Int) -> Int {
  require 0 <= column < @ends.size
  claim never panics

  @tracks[column].position_of(offset)
}

// Returns every column's offset at a shared position.
pub fn ScrollMap.offsets_at(self, position: Int) -> List<Int> {
  claim never panics
  claim result.size == @ends.size
  claim every column, each in result { each == @tracks[column].offset_at(position) }
  claim if position <= 0 {
    result.all(each => each == 0)
  } else if position >= @length {
    result == @ends
  }

  claim if position < @length { @is_under_way(result) }

  @tracks.map(each => each.offset_at(position))
}

// No column that can scroll is at its end yet.
pub spec fn ScrollMap.is_under_way(self, offsets: [Int]) -> Bool {
  offsets.size == @ends.size and every column, end in @ends { end == 0 or offsets[column] < end }
}

pub proof fn shared_scrolling_never_goes_back(
  map: ScrollMap,
  earlier: Int,
  later: Int,
  column: Int,
) {
  require earlier <= later, 0 <= column < map.ends.size

  claim map.offsets_at(earlier)[column] <= map.offsets_at(later)[column]

  // Each column follows its own track.
  track.never_goes_back(map.tracks[column], earlier, later)
}

pub proof fn scrolling_never_moves_another_back(
  map: ScrollMap,
  scrolled: Int,
  other: Int,
  earlier: Int,
  later: Int,
) {
  require earlier <= later, 0 <= scrolled < map.ends.size, 0 <= other < map.ends.size

  claim map.offsets(scrolled, earlier)[other] <= map.offsets(scrolled, later)[other]

  // The scrolled column moves the shared position forward, and that moves the other.
  track.never_goes_back(map.tracks[scrolled], earlier, later)
  shared_scrolling_never_goes_back(
    map,
    map.position_of(scrolled, earlier),
    map.position_of(scrolled, later),
    other,
  )
}
