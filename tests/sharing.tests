import level { Block, Link }
import random
import ../core/samples { Sample, sample, verse_sample }

const copies = 4

// A drawn passage of two to five columns, several times over, and a last column with a note beside
// them all. Each copy starts with a row that's linked right across, and one more row ends the last.
fn repeated_passage(seed: u64) -> Sample {
  var rng = random.new(seed), links = List<Link>()
  passage = List.filled_by(2 + rng.below(4), _ => List.filled_by(1 + rng.below(6), _ => {
    Block { height: 1000 * rng.below(9), gap: 1000 * rng.below(2), stretch: 1 + rng.below(3) }
  }))

  for column in 0..passage.size - 1 {
    (lefts, rights) = (passage[column].size, passage[column + 1].size)
    var left = 0, right = 0
    while left < lefts and right < rights {
      for at in 0..copies {
        links.push(Link { column, left: left + at * lefts, right: right + at * rights })
      }

      left += 1 + rng.below(2)
      right += 1 + rng.below(2)
    }

    links.push(Link { column, left: copies * lefts, right: copies * rights })
  }

  columns = passage.map(blocks => List.filled(copies, blocks).flatten() + [blocks[0]])
  note = Block { height: level.pad(columns, links).height + 1000 * rng.below(200) }
  column = columns.size - 1
  links.push(Link { column, left: 0, right: 0 })
  links.push(Link { column, left: columns[column].size - 1, right: 1 })
  Sample { columns: columns + [[note, Block { height: 0 }]], links }
}

// The most that the padding of any gap differs from that of the same gap in the next copy.
fn greatest_difference(tops: [List<Int>]) -> Int {
  var greatest = 0
  for own in tops[..tops.size - 1] {
    size = (own.size - 1) / copies
    steps = List.filled_by(own.size - 1, at => own[at + 1] - own[at])
    for at in size..steps.size {
      greatest = max(greatest, (steps[at] - steps[at - size]).abs())
    }
  }

  greatest
}

test "copies of a passage get the same padding beside a note, however their columns are linked" {
  for seed in 0..u64(1000) {
    Sample { columns, links } = repeated_passage(seed)

    // Each column can cost a unit in rounding.
    expect greatest_difference(level.pad(columns, links).tops) < columns.size
  }
}

test "padding doesn't depend on the order of the columns" {
  for seed in 0..u64(1000) {
    for drawn in [sample(seed), verse_sample(seed, 5), repeated_passage(seed)] {
      layout = level.pad(drawn.columns, drawn.links)
      kept = layout.bands.map(band => drawn.links[band.link])
      mirrored = Sample { ..drawn, links: kept }.mirrored()
      expect level.pad(mirrored.columns, mirrored.links).tops == layout.tops.reversed()
    }
  }
}
