import level { Block, Link }
import random
import ../core/samples { Sample, column, fixed, in_order, kept_links, sample, verse_sample }

const copies = 4

// A drawn passage of two to five columns, several times over, and a last column with a note beside
// them all. Each copy starts with a row that's linked right across, and one more row ends the last.
fn repeated_passage(seed: u64) -> Sample {
  var rng = random.new(seed), links = List<Link>()
  passage = List.filled_by(2 + rng.below(4), _ => List.filled_by(1 + rng.below(6), _ => {
    Block { height: 1000 * rng.below(9), gap: 1000 * rng.below(2), stretch: 1 + rng.below(3) }
  }))

  for column in 0..passage.size - 1 {
    (lefts, rights) = (passage[column].size, passage[column + 1].size)
    var left = 0, right = 0
    while left < lefts and right < rights {
      for at in 0..copies {
        links.push(Link { column, left: left + at * lefts, right: right + at * rights })
      }

      left += 1 + rng.below(2)
      right += 1 + rng.below(2)
    }

    links.push(Link { column, left: copies * lefts, right: copies * rights })
  }

  columns = passage.map(blocks => List.filled(copies, blocks).flatten() + [blocks[0]])
  note = Block { height: level.pad(columns, links).height + 1000 * rng.below(200) }
  column = columns.size - 1
  links.push(Link { column, left: 0, right: 0 })
  links.push(Link { column, left: columns[column].size - 1, right: 1 })
  Sample { columns: columns + [[note, Block { height: 0 }]], links }
}

// The most that the padding of any gap differs from that of the same gap in the next copy.
fn greatest_difference(tops: [List<Int>]) -> Int {
  var greatest = 0
  for own in tops[..tops.size - 1] {
    size = (own.size - 1) / copies
    steps = List.filled_by(own.size - 1, at => own[at + 1] - own[at])
    for at in size..steps.size {
      greatest = max(greatest, (steps[at] - steps[at - size]).abs())
    }
  }

  greatest
}

test "copies of a passage get the same padding beside a note, however their columns are linked" {
  for seed in 0..u64(1000) {
    Sample { columns, links } = repeated_passage(seed)

    // Each column can cost a unit in rounding.
    expect greatest_difference(level.pad(columns, links).tops) < columns.size
  }
}

test "closing the gap of a note that gets no padding moves nothing" {
  for seed in 0..u64(1000) {
    Sample { columns, links } = repeated_passage(seed)
    var closed = copy columns
    closed[columns.size - 1][1].stretch = 0
    expect level.pad(closed, links).tops == level.pad(columns, links).tops
  }
}

test "the verses under each of several closed notes are evenly spaced, and so are those between" {
  for seed in 0..u64(500) {
    var rng = random.new(seed), notes = List<Block>(), links = List<Link>()

    // This is the distance from each verse to the next, which is 100 unless a note sets it.
    var steps = List<Int>()
    for _ in 0..1 + rng.below(4) {
      (count, step) = (2 + rng.below(4), 10 + rng.below(200))
      steps.grow_by(rng.below(2), 100)
      links.push(Link { left: notes.size, right: steps.size })
      steps.grow_by(count, step)
      links.push(Link { left: notes.size + 1, right: steps.size })
      steps.grow_by(1 + rng.below(3), 100)
      notes.extend([Block { height: count * step }, fixed(10)])
    }

    verses = column(List.filled(steps.size + 1, 10))
    links.append(in_order(verses.size, pair: 1))
    links.push(Link { column: 2, left: 0, right: 0 })
    links.push(Link { column: 2, left: steps.size, right: 1 })

    // A last link stops the notes' column from ending early.
    links.push(Link { left: notes.size, right: steps.size })
    outer = [
      Block { height: steps.sum(), stretch: rng.below(2) },
      Block { height: 10, stretch: rng.below(2) },
    ]
    tops = level.pad([notes + column([10]), verses, verses, outer], links).tops[1]
    expect tops == List.filled_by(verses.size, at => steps[..at].sum())
  }
}

test "padding doesn't depend on the order of the columns" {
  for seed in 0..u64(1000) {
    for drawn in [sample(seed), verse_sample(seed, 5), repeated_passage(seed)] {
      layout = level.pad(drawn.columns, drawn.links)
      mirrored = Sample { ..drawn, links: kept_links(layout, drawn.links) }.mirrored()
      expect level.pad(mirrored.columns, mirrored.links).tops == layout.tops.reversed()
    }
  }
}
