import random

fn spring(above: Size, below: Size, padding: Int, stretch: Int = 1) -> Spring {
  Spring { above, below, padding, stretch }
}

test "the route with the least padding for its stretch goes first" {
  springs = [spring(0, 1, 0), spring(1, 2, 0), spring(2, 3, 90), spring(1, 3, 20)]
  expect share(springs, [true, false, false, true]) == [0, 10, 50, 0]
}

test "springs between the same bodies have the least of their paddings and the most stretch" {
  springs = [spring(0, 1, 0), spring(0, 1, 50, 3), spring(1, 2, 80)]
  expect share(springs, [true, false, true]) == [0, 60, 0]
}

test "no body could move to give more to the least padded of its springs" {
  for seed in 0..u64(1000) {
    var rng = random.new(seed), springs = List<Spring>()
    count = 3 + rng.below(30)
    is_pinned = List.filled_by(count, at => at == 0 or at == count - 1 or rng.below(8) == 0)
    for below in 1..count {
      for above in max(below - 4, 0)..below {
        if above < below - 1 and rng.below(2) == 0 { continue }
        springs.push(spring(above, below, 100_000 * rng.below(9), 1 + rng.below(3)))
      }
    }

    drops = share(springs, is_pinned)
    rates = springs.map(each => {
      (each, (each.padding + drops[each.below] - drops[each.above]) / each.stretch)
    })

    for body in 0..count {
      if is_pinned[body] {
        expect drops[body] == 0
        continue
      }

      above = rates.filter(each => each.0.below == body).map(each => each.1).min()
      below = rates.filter(each => each.0.above == body).map(each => each.1).min()
      expect above is some(a) and below is some(b) and (a - b).abs() <= 2
    }
  }
}
