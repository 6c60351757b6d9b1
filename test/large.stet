// Runs documents of several books' size through the package, in the shapes that are hardest for it.

import level { Block, Layout, Link, Viewport }
import random { Rng }
import ./documents { links_for, links_with_fans, novel, opened, text, with_chapters, wrapped_lines }

fn main() {
  var rng = random.new(1)
  size = 30_000
  check_four_columns_pad_and_scroll(edit rng, size)
  check_a_closed_column_pads_and_scrolls(edit rng, size)
  check_fully_linked_columns_pad_and_scroll(edit rng, 500)

  check_fans_pad_fast(edit rng, 10_000)
  check_closed_pairs_pad_fast(edit rng, size)
  check_couplets_pad_fast(edit rng, size)

  check_books_paginate_fast(edit rng, size)
  check_chapters_paginate_fast(edit rng, size)
  check_cut_blocks_obey_the_page_limit()
  check_marks_obey_the_page_limit()

  check_mixed_poems_are_at_most_quadratic(edit rng, 4000)
  check_a_long_poem_keeps_its_links_in_time(edit rng)
  check_a_glossed_poem_is_at_most_quadratic(edit rng)

  check_notes_share_padding_fast(edit rng, size)
}

fn timed_pad(columns: [List<Block>], links: [Link]) -> (Layout, Duration) {
  start = Clock.monotonic()
  layout = level.pad(columns, links)
  (layout, Clock.monotonic() - start)
}

fn time_to_pad(columns: [List<Block>], links: [Link]) -> Duration { timed_pad(columns, links).1 }

// Print keeps some links, and on a screen the columns only go forward, and end together.
fn expect_to_pad_and_scroll(name: Str, columns: [List<Block>], links: [Link]) {
  (padded, pad_time) = timed_pad(columns, links)
  padded_at = Clock.monotonic()
  map = level.scroll(columns, links, Viewport { height: 800, reading_line: 200 })
  mapped_at = Clock.monotonic()

  var before = map.offsets(0, 0) else panic("a book can scroll")
  for step in 1..=100_000 {
    now = map.offsets(0, map.ends[0] * step / 100_000) else panic("a book can scroll")
    for column, offset in now {
      if offset < before[column] { panic("{name}: a column went backward") }
    }

    before = now
  }

  if before != map.ends { panic("{name}: the columns didn't end together") }
  if padded.bands.is_empty() { panic("{name}: no link was kept") }
  Console.print("{name}: kept {padded.bands.size} of {links.size} links")
  Console.print(
    "  pad {pad_time}, scroll {mapped_at - padded_at}, 100,000 lookups {Clock.monotonic() - mapped_at}"
  )
}

fn check_four_columns_pad_and_scroll(edit rng: Rng, size: Int) {
  for percent_closed in [0, 10, 50, 90] {
    columns = List.filled_by(4, _ => text(edit rng, size, 100, percent_closed))
    for heaviest in [1, 1000] {
      name = "four columns, {percent_closed}% of gaps closed, weights up to {heaviest}"
      expect_to_pad_and_scroll(name, columns, links_for(edit rng, columns, heaviest, 2))
    }
  }
}

fn check_a_closed_column_pads_and_scrolls(edit rng: Rng, size: Int) {
  for tallest in [50, 100, 200] {
    columns = [text(edit rng, size, 100, 100), text(edit rng, size, tallest, 0)]
    for heaviest in [1, 1000] {
      name = "a closed column beside blocks up to {tallest} tall, weights up to {heaviest}"
      expect_to_pad_and_scroll(name, columns, links_for(edit rng, columns, heaviest, 2))
    }
  }
}

fn check_fully_linked_columns_pad_and_scroll(edit rng: Rng, size: Int) {
  for percent_closed in [0, 10, 100] {
    columns = List.filled_by(2, _ => text(edit rng, size, 100, percent_closed))
    links = List.filled_by(size * size, at => Link {
      left: at / size,
      right: at % size,
      weight: rng.below(1000),
    })

    expect_to_pad_and_scroll(
      "every block linked to every other, {percent_closed}% of gaps closed",
      columns,
      links,
    )
  }
}

// Two columns should cost about as much as they would with every gap open.
fn expect_as_fast_as_open(name: Str, columns: [List<Block>], links: [Link]) {
  (usual, taken) = (time_to_pad(opened(columns), links), time_to_pad(columns, links))
  if taken > usual * 20 + 1s {
    Log.line("{name}: {taken}, not {usual}")
    panic("closed gaps slowed pad down")
  }
}

// However many links on one block have no room, they should cost about as much as if they had.
fn check_fans_pad_fast(edit rng: Rng, size: Int) {
  for left_closed in [0, 90, 100] {
    for right_closed in [0, 90, 100] {
      for _ in 0..4 {
        columns = [text(edit rng, size, 100, left_closed), text(edit rng, size, 100, right_closed)]
        name = "fans with {left_closed}% and {right_closed}% of gaps closed"
        expect_as_fast_as_open(name, columns, links_with_fans(edit rng, size))
      }
    }
  }
}

fn check_closed_pairs_pad_fast(edit rng: Rng, size: Int) {
  for left_closed in [1, 50, 90, 100] {
    for right_closed in [0, 50, 99, 100] {
      columns = [text(edit rng, size, 3, left_closed), text(edit rng, size, 3, right_closed)]
      links = links_for(edit rng, columns, 1000, 2)
      expect_as_fast_as_open("{left_closed}% and {right_closed}% of gaps closed", columns, links)
    }
  }
}

// Each column is in couplets, and the right one's start a line later. So every line can be level,
// and each is tied to the next by a closed gap on one side.
fn check_couplets_pad_fast(edit rng: Rng, size: Int) {
  columns = [0, 1].map(start => List.filled_by(size, at => {
    if at % 2 == start { Block { height: 20 } } else { Block { height: 10, stretch: 0 } }
  }))

  links = links_for(edit rng, columns, 1000, 2)
  expect_as_fast_as_open("couplets", columns, links)
  rising = links.map(link => Link { ..link, weight: link.left })
  expect_as_fast_as_open("couplets with rising weights", columns, rising)
}

fn expect_fast_paging(name: Str, columns: [List<Block>], links: [Link], page_height: Int) {
  strip = time_to_pad(columns, links)
  start = Clock.monotonic()
  book = level.paginate(columns, links, page_height)
  taken = Clock.monotonic() - start
  Console.print("{name}: {book.page_count} pages in {taken}, of which the strip is {strip}")
  if taken > strip * 3 + 2s { panic("paging was slow") }
}

fn check_books_paginate_fast(edit rng: Rng, size: Int) {
  for period in [size + 1, 10, 3] {
    columns = List.filled_by(3, _ => novel(edit rng, size, period))
    links = links_for(edit rng, columns, 1000, 0)
    for page_height in [700, 1 << 40] {
      expect_fast_paging("one gap in {period} closed", columns, links, page_height)
    }
  }

  open = List.filled_by(3, _ => novel(edit rng, size, size + 1))
  expect_fast_paging("three lines to a page", open, links_for(edit rng, open, 1, 0), 42)

  // The outer columns are stanzas that take turns at the middle one's blocks, so the whole document
  // is one tangle. It has to go over to page 1 as well, after a preface.
  stanza = [Block { height: 40 }] + List.filled(size - 1, Block { height: 40, stretch: 0 })
  tangled = [[Block { height: 40 * size }] + stanza, text(edit rng, 2 * size, 10, 0), stanza]
  turns = List.filled_by(size, at => Link { left: 1 + at, right: 2 * at })
    + List.filled_by(size, at => Link { column: 1, left: 2 * at + 1, right: at })
  expect_fast_paging("one tangle", tangled, turns, 41 * size)

  wide = List.filled_by(500, _ => novel(edit rng, 100, 101))
  expect_fast_paging("500 columns", wide, links_for(edit rng, wide, 1, 0), 200)
}

// Only an outer column is marked, so the marks have as far to go as they can.
fn check_chapters_paginate_fast(edit rng: Rng, size: Int) {
  for count in [3, 500] {
    unmarked = List.filled_by(count, _ => novel(edit rng, 3 * size / count, size + 1))
    var links = links_for(edit rng, unmarked, 1, 0)
    rng.shuffle(edit links)
    for (column, period) in [(0, 50), (0, 1), (count - 1, 1)] {
      var columns = copy unmarked
      columns[column] = with_chapters(columns[column], period)
      expect_fast_paging(
        "one block in {period} marked in column {column} of {count}",
        columns,
        links,
        700,
      )
    }
  }
}

fn check_cut_blocks_obey_the_page_limit() {
  longest = Block { height: 2_000_000, line_height: 1 }
  expect_fast_paging("the most pages", List.filled(3, [longest]), [Link { left: 0, right: 0 }], 2)

  // Making the other columns' pieces first would take 24 GB.
  too_long = List<List<Block>>.filled(1000, [longest]) + [[Block { ..longest, height: 1 << 59 }]]
  _ = level.paginate(too_long, [], 2) catch :too_many_pages { return }
  panic("too many pages were allowed")
}

fn check_marks_obey_the_page_limit() {
  blank = Block { height: 0, starts_page: true }
  longest = level.paginate([List.filled(1_000_000, blank)], [], 700)
  if longest.page_count != 1_000_000 { panic("a mark didn't get just one page") }
  _ = level.paginate([List.filled(1_000_001, blank)], [], 700) catch :too_many_pages { return }
  panic("too many marked pages were allowed")
}

fn check_a_long_poem_keeps_its_links_in_time(edit rng: Rng) {
  columns = [wrapped_lines(8000, 7, 0), wrapped_lines(8000, 11, 1), wrapped_lines(8000, 5, 1)]
  (layout, taken) = timed_pad(columns, links_for(edit rng, columns, 1, 0))
  Console.print("a poem beside two open columns: {taken}")
  if layout.bands.size != 8010 { panic("the poem kept other links") }
  if taken > 10s { panic("the poem was slow") }
}

// However poems and open columns are mixed, the time should be no worse than quadratic: each line
// may cost a fraction of what the whole document would with every gap open.
fn check_mixed_poems_are_at_most_quadratic(edit rng: Rng, size: Int) {
  for count in [3, 4] {
    for mix in 0..1 << count {
      stretches = List.filled_by(count, column => (mix >> column) & 1)
      columns = stretches.map(stretch => wrapped_lines(size, 3 + rng.below(10), stretch))
      links = links_for(edit rng, columns, 1, 0)
      (usual, taken) = (time_to_pad(opened(columns), links), time_to_pad(columns, links))
      Console.print("columns with stretches {stretches}: {taken}, and {usual} if all are open")
      if taken > usual * (size / 10) + 1s { panic("poems took more than quadratic time") }
    }
  }
}

// A gloss that's only linked at every fourth line gives a push shortcuts past the other columns.
fn time_glossed_poem(edit rng: Rng, size: Int) -> Duration {
  columns = [wrapped_lines(size, 7, 0)] + [11, 5, 13].map(period => wrapped_lines(size, period, 1))
  links = links_for(edit rng, columns, 1, 0).filter(link => link.column < 2 or link.left % 4 == 0)
  time_to_pad(columns, links)
}

// Four times the lines take 16 times as long if the time is quadratic, and 64 if it's cubic.
fn check_a_glossed_poem_is_at_most_quadratic(edit rng: Rng) {
  (short, long) = (time_glossed_poem(edit rng, 1000), time_glossed_poem(edit rng, 4000))
  Console.print("a poem with a gloss: {short} for 1,000 lines, and {long} for 4,000")
  if long > short * 32 + 5s { panic("a poem with a gloss took more than quadratic time") }
}

// A long note gives every linked block room to move, and sparse links make their shares all differ.
fn check_notes_share_padding_fast(edit rng: Rng, size: Int) {
  for percent_closed in [0, 30, 70] {
    var columns = List.filled_by(4, _ => text(edit rng, size, 100, percent_closed))
    var links = links_for(edit rng, columns, 1, 0).filter(_ => rng.below(3) == 0)
    usual = time_to_pad(columns, links)
    columns.push([Block { height: 200 * size }, Block { height: 10, stretch: 0 }])
    links.push(Link { column: 3, left: 0, right: 0 })
    links.push(Link { column: 3, left: size - 1, right: 1 })
    for stretch in [0, 1] {
      columns[4][1].stretch = stretch
      taken = time_to_pad(columns, links)
      Console.print(
        "a note beside {percent_closed}% of gaps closed: {taken}, and {usual} without it"
      )
      if taken > usual * 10 + 1s { panic("sharing a note's padding was slow") }
    }
  }
}
