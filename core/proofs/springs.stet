// Why moving bodies keeps gaps within what they allow.

part of springs

// Two anchors of a column, with none between them.
spec fn are_next(sheet: Sheet, tops: [Int?], above: Int, below: Int) -> Bool {
  0 <= above < below < min(tops.size, sheet.count())
    and sheet.column_of(above) == sheet.column_of(below)
    and tops[above] is not none
    and tops[below] is not none
    and every between in above + 1..below { tops[between] is none }
}

// Up to `end`, an anchor is in the same body as the next, or there's a spring between them.
spec fn has_springs(sheet: Sheet, tops: [Int?], body: [u32], springs: [Spring], end: Int) -> Bool {
  body.size == sheet.count() and every below in 0..end {
    every above in 0..below {
      if are_next(sheet, tops, above, below) and body[above] != body[below] {
        padding =
          (tops[below] else 0) - (tops[above] else 0) - (sheet.top_of(below) - sheet.top_of(above))
        springs.any(spring => {
          spring.above == body[above] and spring.below == body[below] and spring.padding == padding
        })
      }
    }
  }
}

pub spec fn are_springs(springs: [Spring], body_count: Int) -> Bool {
  every spring in springs {
    spring.above < body_count and spring.below < body_count and spring.padding >= 0
  }
}

// Each spring leads down to a later body than the first.
spec fn lead_down(springs: [Spring], first: Int) -> Bool {
  every spring in springs { first <= spring.above < spring.below }
}

// The spring has enough padding for the body above it to move this much further than the other.
pub spec fn absorbs(spring: Spring, drops: [Int]) -> Bool {
  max(spring.above, spring.below) < drops.size
    and drops[spring.above] - drops[spring.below] <= spring.padding
}

// What the springs allow between each anchor and the next adds up to any two.
proof fn drops_add_up(
  sheet: Sheet,
  tops: [Int?],
  body: [u32],
  springs: [Spring],
  drops: [Int],
  a: Int,
  b: Int,
) {
  require sheet.fits(tops), has_springs(sheet, tops, body, springs, sheet.count())
  require body.all(label => label < drops.size), springs.all(spring => absorbs(spring, drops))
  require 0 <= a < b < tops.size, sheet.column_of(a) == sheet.column_of(b)
  require tops[a] is not none, tops[b] is not none
  decreases b - a
  claim (tops[b] else 0) + drops[body[b]] - sheet.top_of(b)
    >= (tops[a] else 0) + drops[body[a]] - sheet.top_of(a)

  if tops[a + 1..b].find_where(top => top is not none) is some(at) {
    drops_add_up(sheet, tops, body, springs, drops, a, a + 1 + at)
    drops_add_up(sheet, tops, body, springs, drops, a + 1 + at, b)
  }
}
