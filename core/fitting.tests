import ./model
import ./samples { Sample, fixed, sample, verse_sample }

test "equal keys get one rank" {
  expect ranks_of([(2, 0, 0, 0, 0), (1, 0, 0, 0, 7), (2, 0, 0, 0, 0), (1, 0, 0, 0, 3)])
    == [2, 1, 2, 0]
}

test "links between blocks with no height still can't cross, though they're all level" {
  blocks = List.filled(3, fixed(0))
  links = List.filled_by(9, at => Link { left: at / 3, right: at % 3 })
  expect heaviest(Sheet([blocks, blocks]), links) == [0, 4, 8]
}

test "each pair gets the set that trying them all finds" {
  for seed in 0..u64(1000) {
    for drawn in [sample(seed), verse_sample(seed, 3)] {
      Sample { columns, links } = drawn
      expect heaviest(Sheet(columns), links).sorted()
        == model.best_allowed_sets(columns, links).sorted()
    }
  }
}
