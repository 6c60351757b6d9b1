// Scrolls unpadded columns together.
//
// The part of each column that can pass the reading line is padded as if for print, and a height on
// that strip is the position that they all share. Each column maps it to an offset of its own. So a
// column that's too short to scroll still carries its neighbors' links across, and rounding doesn't
// build up from one column to the next.

part proofs/scrolling

import ./chains
import ./input { Block, Length, Link, clash }
import ./layout { Layout }
import ./leveling
import ./pacing
import ./sheet { Sheet, opens_with_its_gaps }
import ./track { Stop, Track }

// What a column shows at a time. Linked blocks are level as they pass the reading line, which is
// measured from the top of the viewport.
pub data Viewport { height: Length, reading_line: Length = 0 }
  where reading_line <= height, "the reading line must be inside the viewport"

// An offset is how far a column is scrolled, from 0 up to its item of `ends`. A position is how far
// they're all scrolled, from 0 up to `length`, as a shared scroll bar would show it.
pub type ScrollMap {
  pub readonly layout: Layout,
  pub readonly ends: List<Int>,
  pub readonly length: Int,
  tracks: List<Track>,
}
  claim @ends.size == @tracks.size
  claim every column, each in @tracks {
    each.last_position() == @length and each.last_offset() == @ends[column] <= @length
  }

// Each block starts where the gaps and the blocks above it end.
pub spec fn are_unpadded(columns: [List<Block>], tops: [List<Int>]) -> Bool {
  tops.size == columns.size
    and every column, blocks in columns { is_unpadded(blocks, tops[column]) }
}

spec fn is_unpadded(blocks: [Block], tops: [Int]) -> Bool {
  tops.size == blocks.size and every at, top in tops { top == input.unpadded_top(blocks, at) }
}

// Each column scrolls until its bottom meets the viewport's, and not at all if it fits.
pub spec fn are_ends(columns: [List<Block>], viewport: Viewport, ends: [Int]) -> Bool {
  ends.size == columns.size and every column, blocks in columns {
    ends[column] == max(input.length_of(blocks) - viewport.height, 0)
  }
}

// Scrolling either block of a kept link to the reading line brings the other there too.
pub spec fn ScrollMap.keeps_level(self, link: Link, viewport: Viewport) -> Bool {
  @brings(link.column, link.left, link.column + 1, link.right, viewport)
    and @brings(link.column + 1, link.right, link.column, link.left, viewport)
}

// That's if neither column is then at its end, and the scrolled one has left its start and has no
// earlier block at that offset. A partner that starts above the line waits at its column's start.
spec fn ScrollMap.brings(
  self,
  column: Int,
  block: Int,
  other: Int,
  partner: Int,
  viewport: Viewport,
) -> Bool {
  offset = @offset_for(column, block, viewport) else return true
  other_offset = @offset_for(other, partner, viewport) else return true
  offset == 0
    or @offset_for(column, block - 1, viewport) == offset
    or (@offsets(column, offset) is some(offsets) and offsets[other] == other_offset)
}

// The offset that puts a block nearest to the reading line, if that's before the column's end.
spec fn ScrollMap.offset_for(self, column: Int, block: Int, viewport: Viewport) -> Int? {
  tops = try @layout.tops.get(column)
  offset = max((try tops.get(block)) - viewport.reading_line, 0)
  if offset < (try @ends.get(column)) { offset } else { none }
}

pub fn map_columns(columns: [List<Block>], links: [Link], viewport: Viewport) -> ScrollMap {
  proved require input.is_valid(columns, links)
  claim result.layout.accounts_for(links) and result.layout.has_true_bands(columns, links)
  claim chains.are_apart(links, result.layout.kept()) and result.layout.has_true_reasons(links)
  claim are_unpadded(columns, result.layout.tops) and are_ends(columns, viewport, result.ends)
  claim result.layout.keeps_the_heaviest(links) and result.layout.has_true_height(columns)
  claim every band in result.layout.bands { result.keeps_level(links[band.link], viewport) }

  tops = columns.map(blocks => unpadded_tops(blocks))
  ends = List.filled_by(columns.size, column => {
    max(layout.bottom(columns[column], tops[column]) - viewport.height, 0)
  })

  sheet = scrolling_sheet(tops, ends, viewport)
  all_links = links + foot_links(columns)
  leveled = leveling.level(sheet, all_links)
  positions = pacing.find_positions(sheet, all_links, leveled)
  proof feet_are_level(sheet, columns, links, all_links, leveled.kept, positions, columns.size - 1)
  length = shared_length(sheet, positions)
  tracks = List.filled_by(columns.size, column => find_track(sheet, positions, column, length))

  kept = leveled.kept.filter(id => id < links.size)
  proof feet_change_nothing(columns, links, all_links, leveled.kept)
  described = layout.describe(columns, links, kept, tops)
  proof chains.stays_heaviest(links, kept, described.kept())
  map = ScrollMap { layout: described, ends, length, tracks }
  prove every column in 0..columns.size { is_mapped(map, sheet, positions, column, viewport) }
  proof links_meet(map, sheet, positions, all_links, leveled.kept, viewport)
  prove every id in kept { map.keeps_level(links[id], viewport) }
  map
}

fn unpadded_tops(blocks: [Block]) -> List<Int> {
  claim is_unpadded(blocks, result) and result.is_sorted()

  var tops = List<Int>(), bottom = 0
  for block in blocks {
    tops.push(bottom + block.gap)
    bottom += block.gap + block.height
  }

  tops
}

// In this sheet, a block's top is the offset that brings it nearest to the reading line. The rest
// of a column has to be left out, or the position would run on while the column can't, and the
// others would jump. A last block, the foot, marks each column's end.
fn scrolling_sheet(tops: [List<Int>], ends: [Int], viewport: Viewport) -> Sheet {
  proved require tops.size == ends.size, tops.all(each => each.is_sorted())
  proved require ends.all(end => end >= 0)
  claim result.is_open() and result.heads.size == ends.size
  claim every column, end in ends { has_offsets(result, column, tops[column], end, viewport) }

  // A gap with nothing to scroll still has to be open, so the others' stretches dwarf its 1.
  scale = input.max_total / max(ends.sum(), 1)
  columns = List.filled_by(ends.size, column => {
    offsets = tops[column].map(top => (top - viewport.reading_line).clamp(0, ends[column]))
    blocks_at(offsets + [ends[column]], scale)
  })

  sheet = Sheet(columns)
  proof opens_with_its_gaps(sheet, columns)
  sheet
}

// Nothing is really padded, so every gap is open. Each stretches with its length, to keep the
// column's pace even.
fn blocks_at(offsets: [Int], scale: Int) -> List<Block> {
  proved require offsets.is_sorted(), offsets.all(offset => offset >= 0)
  claim is_unpadded(result, offsets) and result.all(block => block.stretch > 0)

  var blocks = List<Block>(), above = 0
  for offset in offsets {
    gap = offset - above
    blocks.push(Block { height: 0, gap, stretch: max(gap * scale, 1) })
    above = offset
  }

  blocks
}

// These are below all the caller's links, so they're always kept.
fn foot_links(columns: [List<Block>]) -> List<Link> {
  List.filled_by(max(columns.size - 1, 0), column => {
    Link { column, left: columns[column].size, right: columns[column + 1].size, weight: 0 }
  })
}

// The position of the feet. A lone column's foot has no link, and so isn't an anchor.
fn shared_length(sheet: Sheet, positions: [Int?]) -> Int {
  proved require sheet.fits(positions), end_together(sheet, positions, sheet.heads.size - 1)
  proved require sheet.heads.size > 1 or sheet.has_only_heads(positions)
  claim is_within(sheet, positions, result)

  if sheet.heads.is_empty() { return 0 }
  foot = sheet.end(0) - 1
  length = positions[foot] else sheet.distance(sheet.heads[0], foot)
  prove every node, position in positions {
    sheet.top_of(node) <= length and (position else 0) <= length
  } by {
    column = sheet.column_of(node)
    own_foot = sheet.end_of(column) - 1
    prove node <= own_foot and sheet.column_of(own_foot) == column
  }

  length
}

// A stop puts a linked block on the reading line, or as near as it gets. So a column may wait at
// its start. There's no stop at its end, since it has to reach that with the others.
fn find_track(sheet: Sheet, positions: [Int?], column: Int, length: Int) -> Track {
  proved require sheet.fits(positions), is_within(sheet, positions, length)
  proved require 0 <= column < sheet.heads.size, ends_at(sheet, positions, column, length)
  claim result.last_position() == length
  claim result.last_offset() == sheet.top_of(sheet.end_of(column) - 1)
  claim has_stops(sheet, positions, column, result)

  (head, foot) = (sheet.heads[column], sheet.end(column) - 1)
  end = Stop { position: length, offset: sheet.distance(head, foot) }
  var stops = List<Stop>()
  for node in head + 1..foot {
    invariant stops.all(stop => stop.offset <= sheet.top_of(node - 1))
    invariant every done in head + 1..node {
      if positions[done] is some(position) and sheet.top_of(done) < end.offset {
        any at, stop in stops {
          stop.position == position
            and stop.offset == sheet.top_of(done)
            and (at == 0 or stops[at - 1].offset <= sheet.top_of(done - 1))
        }
      }
    }

    invariant every stop in stops {
      every later in node..foot {
        stop.offset <= sheet.top_of(later)
          and if positions[later] is some(position) {
            sheet.top_of(later) - stop.offset <= position - stop.position
          }
      }
    }

    offset = sheet.distance(head, node)
    if positions[node] is some(position) and offset < end.offset {
      stops.push(Stop { position, offset })
    }
  }

  Track(stops, end)
}

// Returns every column's offset when this one is scrolled to `offset`. An offset past one of the
// column's ends, as in a bounce, counts as that end. A column that can't scroll says nothing about
// where the others should be, so it returns none, and they should stay where they are.
pub fn ScrollMap.offsets(self, column: Int, offset: Int) -> List<Int>? {
  require 0 <= column < @ends.size
  claim never panics
  claim (result is none) == (@ends[column] == 0)
  claim if result is some(offsets) {
    offsets.size == @ends.size and every other, each in offsets { 0 <= each <= @ends[other] }
  }

  claim if result is some(offsets) and offset <= 0 { offsets.all(each => each == 0) }
  claim if result is some(offsets) and offset >= @ends[column] { offsets == @ends }
  claim if result is some(offsets) and offset < @ends[column] { @is_under_way(offsets) }
  claim if result is some(offsets) and 0 <= offset <= @ends[column] {
    offsets[column] == offset
  } by {
    track.gives_offset_back(@tracks[column], offset)
  }

  @offsets_at(try @position_of(column, offset))
}

// Returns the shared position at which this column is scrolled to `offset`, or none if the column
// can't scroll.
pub fn ScrollMap.position_of(self, column: Int, offset: Int) -> Int? {
  require 0 <= column < @ends.size
  claim never panics
  claim (result is none) == (@ends[column] == 0)

  if @ends[column] == 0 { none } else { @tracks[column].position_of(offset) }
}

// Returns every column's offset at a shared position.
pub fn ScrollMap.offsets_at(self, position: Int) -> List<Int> {
  claim never panics
  claim result.size == @ends.size
  claim every column, each in result { each == @tracks[column].offset_at(position) }
  claim if position <= 0 {
    result.all(each => each == 0)
  } else if position >= @length {
    result == @ends
  }

  claim if position < @length { @is_under_way(result) }

  @tracks.map(each => each.offset_at(position))
}

// No column that can scroll is at its end yet.
pub spec fn ScrollMap.is_under_way(self, offsets: [Int]) -> Bool {
  offsets.size == @ends.size and every column, end in @ends { end == 0 or offsets[column] < end }
}

pub proof fn shared_scrolling_never_goes_back(
  map: ScrollMap,
  earlier: Int,
  later: Int,
  column: Int,
) {
  require earlier <= later, 0 <= column < map.ends.size

  claim map.offsets_at(earlier)[column] <= map.offsets_at(later)[column]

  // Each column follows its own track.
  track.never_goes_back(map.tracks[column], earlier, later)
}

pub proof fn scrolling_never_moves_another_back(
  map: ScrollMap,
  scrolled: Int,
  other: Int,
  earlier: Int,
  later: Int,
) {
  require earlier <= later, 0 <= scrolled < map.ends.size, 0 <= other < map.ends.size

  claim if map.offsets(scrolled, earlier) is some(before) {
    map.offsets(scrolled, later) is some(after) and before[other] <= after[other]
  }

  own = map.tracks[scrolled]

  // The scrolled column moves the shared position forward, and that moves the other.
  track.never_goes_back(own, earlier, later)
  shared_scrolling_never_goes_back(map, own.position_of(earlier), own.position_of(later), other)
}

// Wherever the columns are, and whichever one put them there, the reader can go on with any of
// them.
pub proof fn changing_columns_never_moves_another_back(
  map: ScrollMap,
  position: Int,
  scrolled: Int,
  other: Int,
  later: Int,
) {
  require 0 <= scrolled < map.ends.size, 0 <= other < map.ends.size
  require map.offsets_at(position)[scrolled] < later

  claim if map.offsets(scrolled, later) is some(after) {
    map.offsets_at(position)[other] <= after[other]
  }

  // At an earlier position, the scrolled column couldn't be where it's put.
  next = map.tracks[scrolled].position_of(later)
  if position <= next {
    shared_scrolling_never_goes_back(map, position, next, other)
  } else {
    shared_scrolling_never_goes_back(map, next, position, scrolled)
  }
}
