// Slow, plain versions of the rules, for the tests to compare with. They call none of the code.

import ./input { Link }

// Whether two links cross, or need one block to be level with two.
pub fn clash(a: Link, b: Link) -> Bool {
  a.column == b.column and (a.left - b.left) * (a.right - b.right) <= 0
}

// Tries each link both in and out.
pub fn greatest_weight(links: [Link]) -> Int {
  first = links.first() else return 0
  others = links[1..]
  with_first = first.weight + greatest_weight(others.filter(other => not clash(first, other)))
  max(with_first, greatest_weight(others))
}
