import level { Block, Link }
import random
import ../core/samples { Sample, column, fixed, in_order, kept_links, sample, stanza, verse_sample }

// A text and its translation, linked verse by verse.
fn translated(text: [Block]) -> Sample {
  Sample { columns: [text, text], links: in_order(text.size) }
}

// Adds a note on the right. Its two blocks are linked to the first and last blocks beside it.
fn Sample.with_note(self, note: [Block]) -> Sample {
  pair = @columns.size - 1
  ends = in_order(1, pair) + [Link { column: pair, left: @columns[pair].size - 1, right: 1 }]
  Sample { columns: @columns + [note], links: @links + ends }
}

// Adds paragraphs on the left, which each span `span` of the blocks beside them.
fn Sample.with_prose(self, heights: [Int], span: Int) -> Sample {
  links = List.filled_by(heights.size, at => Link { left: at, right: at * span })
    + @links.map(link => Link { ..link, column: link.column + 1 })
  Sample { columns: [column(heights)] + @columns, links }
}

fn Sample.tops(self) -> List<List<Int>> { level.pad(@columns, @links).tops }

// The strip's tops, which a page that holds the strip has too.
fn Sample.tops_in_print(self, page_height: Int) -> List<List<Int>> {
  tops = @tops()
  book = level.paginate(@columns, @links, page_height)
  expect book.pieces.map(blocks => blocks.map(own => own[0].top)) == tops
  tops
}

test "padding for a long note is spread over the linked verses beside it" {
  document = translated(column([10; 5])).with_note(column([100, 10]))
  expect document.tops()[0] == [0, 25, 50, 75, 100]
}

test "linked verses share padding by their stretches, and those kept together move as one" {
  verse = Block { height: 10 }
  text = [verse, Block { ..verse, stretch: 4 }, fixed(10), verse, verse]
  expect translated(text).with_note(column([100, 10])).tops()[0] == [0, 50, 60, 80, 100]
}

test "verses share a note's padding evenly, whichever of text and translation is a little taller" {
  text = column([21, 20, 21, 20, 20])
  translation = column([10, 10, 10, 11, 10, 10, 10, 11, 20])
  links = List.filled_by(5, at => Link { left: 2 * at, right: at })
  document = Sample { columns: [translation, text], links }.with_note(column([400, 10]))
  expect document.tops()[1] == [0, 100, 200, 300, 400]
}

test "if linked columns agree on the shares of a note's padding, their verses get those shares" {
  for seed in 0..u64(500) {
    var rng = random.new(seed), columns = List<List<Block>>(), links = List<Link>()
    shares = List.filled_by(3 + rng.below(6), _ => 1 + rng.below(4))
    last = shares.size - 1
    for pair in 0..2 + rng.below(3) {
      unit = 1 + rng.below(10)
      columns.push(shares.map(share => Block { height: rng.below(4), stretch: share * unit }))
      if pair > 0 { links.append(in_order(shares.size, pair - 1)) }
    }

    tops = Sample { columns, links }.with_note(column([100_000, 10])).tops()[0]

    // This is the space below the tallest verse of each row.
    extras = List.filled_by(last, at => {
      tops[at + 1] - tops[at] - (columns.map(blocks => blocks[at].height).max() else 0)
    })

    for at, extra in extras {
      due = extras.sum() * shares[at + 1] / shares[1..].sum()
      expect (extra - due).abs() <= extras.size  // Each gap can cost a unit in rounding.
    }
  }
}

test "verses share a note's padding evenly beside prose of about their height, in either order" {
  (count, height, span) = each((4, 39, 2), (4, 40, 2), (4, 41, 2), (11, 81, 4))
  last = (count - 1) * span
  verses = translated(column(List.filled(last + 1, 20))).with_note(column([100 * last, 20]))
  document = verses.with_prose(List.filled(count, height), span)
  tops = document.tops_in_print(100 * last + 100)
  expect tops[1] == List.filled_by(last + 1, at => 100 * at)
  expect document.mirrored().tops_in_print(100 * last + 100) == tops.reversed()
}

test "each verse's share is rounded down, so what's left over goes to the lower ones" {
  document = translated(column([10; 5])).with_note(column([50, 10]))
  expect document.tops()[0] == [0, 12, 24, 37, 50]
}

test "verses share their padding by stretch beside a note with a closed gap" {
  (stretch, tops) = each((1, [0, 25, 50, 75, 100]), (3, [0, 20, 60, 80, 100]))
  var text = column([10; 5])
  text[2].stretch = stretch
  expect translated(text).with_note(stanza([100, 10])).tops_in_print(200)[each(0, 1)] == tops
}

test "a hundred verses share the padding of a note with a closed gap" {
  tops = translated(column([20; 101])).with_note(stanza([4000, 20])).tops_in_print(5000)
  expect tops[0] == List.filled_by(101, at => 40 * at) and tops[1] == tops[0]
}

test "a gloss doesn't grow, though its last link then stops the verses above it from sharing" {
  verses = column([10; 5])
  links = [Link { left: 0, right: 3 }] + in_order(5, pair: 1)
  glossed = Sample { columns: [column([10]), verses, verses], links }
  expect glossed.with_note(column([100, 10])).tops()[1] == [0, 10, 20, 30, 100]
}

test "where links overlap, the route with the least padding for its stretch shares first" {
  verses = translated(column([20; 7])).with_note(column([600, 20]))
  document = verses.with_prose([150, 41, 41, 41], 2)
  expect document.tops_in_print(700)[1] == [0, 112, 224, 318, 412, 506, 600]
}

const copies = 4

// A drawn passage of two to five columns, several times over, and a last column with a note beside
// them all. Each copy starts with a row that's linked right across, and one more row ends the last.
fn repeated_passage(seed: u64) -> Sample {
  var rng = random.new(seed), links = List<Link>()
  passage = List.filled_by(2 + rng.below(4), _ => List.filled_by(1 + rng.below(6), _ => {
    Block { height: 1000 * rng.below(9), gap: 1000 * rng.below(2), stretch: 1 + rng.below(3) }
  }))

  for column in 0..passage.size - 1 {
    (lefts, rights) = (passage[column].size, passage[column + 1].size)
    var left = 0, right = 0
    while left < lefts and right < rights {
      for at in 0..copies {
        links.push(Link { column, left: left + at * lefts, right: right + at * rights })
      }

      left += 1 + rng.below(2)
      right += 1 + rng.below(2)
    }

    links.push(Link { column, left: copies * lefts, right: copies * rights })
  }

  columns = passage.map(blocks => List.filled(copies, blocks).flatten() + [blocks[0]])
  note = Block { height: level.pad(columns, links).height + 1000 * rng.below(200) }
  Sample { columns, links }.with_note([note, Block { height: 0 }])
}

// The most that the padding of any gap differs from that of the same gap in the next copy.
fn greatest_difference(tops: [List<Int>]) -> Int {
  var greatest = 0
  for own in tops[..tops.size - 1] {
    size = (own.size - 1) / copies
    steps = List.filled_by(own.size - 1, at => own[at + 1] - own[at])
    for at in size..steps.size {
      greatest = max(greatest, (steps[at] - steps[at - size]).abs())
    }
  }

  greatest
}

test "copies of a passage get the same padding beside a note, however their columns are linked" {
  for seed in 0..u64(1000) {
    Sample { columns, links } = repeated_passage(seed)

    // Each column can cost a unit in rounding.
    expect greatest_difference(level.pad(columns, links).tops) < columns.size
  }
}

test "closing the gap of a note that gets no padding moves nothing" {
  for seed in 0..u64(1000) {
    Sample { columns, links } = repeated_passage(seed)
    var closed = copy columns
    closed[columns.size - 1][1].stretch = 0
    expect level.pad(closed, links).tops == level.pad(columns, links).tops
  }
}

test "the verses under each of several closed notes are evenly spaced, and so are those between" {
  for seed in 0..u64(500) {
    var rng = random.new(seed), notes = List<Block>(), links = List<Link>()

    // This is the distance from each verse to the next, which is 100 unless a note sets it.
    var steps = List<Int>()
    for _ in 0..1 + rng.below(4) {
      (count, step) = (2 + rng.below(4), 10 + rng.below(200))
      steps.grow_by(rng.below(2), 100)
      links.push(Link { left: notes.size, right: steps.size })
      steps.grow_by(count, step)
      links.push(Link { left: notes.size + 1, right: steps.size })
      steps.grow_by(1 + rng.below(3), 100)
      notes.extend([Block { height: count * step }, fixed(10)])
    }

    verses = column(List.filled(steps.size + 1, 10))
    links.append(in_order(verses.size, pair: 1))

    // A last link stops the notes' column from ending early.
    links.push(Link { left: notes.size, right: steps.size })
    outer = [
      Block { height: steps.sum(), stretch: rng.below(2) },
      Block { height: 10, stretch: rng.below(2) },
    ]
    inner = Sample { columns: [notes + column([10]), verses, verses], links }
    tops = inner.with_note(outer).tops()[1]
    expect tops == List.filled_by(verses.size, at => steps[..at].sum())
  }
}

test "padding doesn't depend on the order of the columns" {
  for seed in 0..u64(1000) {
    for drawn in [sample(seed), verse_sample(seed, 5), repeated_passage(seed)] {
      layout = level.pad(drawn.columns, drawn.links)
      mirrored = Sample { ..drawn, links: kept_links(layout, drawn.links) }.mirrored()
      expect level.pad(mirrored.columns, mirrored.links).tops == layout.tops.reversed()
    }
  }
}
