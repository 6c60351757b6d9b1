import ./model

fn link(left: Int, right: Int, weight: Int = 1) -> Link { Link { left, right, weight } }

fn heaviest_of(links: [Link]) -> List<Size> {
  heaviest(links, List.filled_by(links.size, id => id))
}

test "one heavy link beats the light ones that it crosses, until they add up to more" {
  expect heaviest_of([link(0, 2, 5), link(1, 0, 2), link(2, 1, 2)]) == [0]
  expect heaviest_of([link(0, 2, 5), link(1, 0, 3), link(2, 1, 3)]) == [1, 2]
}

test "a tie goes to more links, then to higher ones, then to the first in the list" {
  expect heaviest_of([link(0, 2, 2), link(1, 0), link(2, 1)]) == [1, 2]
  expect heaviest_of([link(0, 1), link(0, 0)]) == [1]
  expect heaviest_of([link(1, 0), link(0, 0)]) == [1]
  expect heaviest_of([link(1, 0), link(0, 1)]) == [1]
  expect heaviest_of([link(3, 3), link(3, 3)]) == [0]
}

test "a link that weighs nothing is kept if nothing is in its way" {
  expect heaviest_of([link(2, 2, 0), link(1, 1, 4), link(0, 0, 0)]) == [2, 1, 0]
}

test "each pair of columns is chosen by itself" {
  expect heaviest_of([Link { column: 1, left: 0, right: 1 }, link(1, 0)]) == [1, 0]
}

type Column = Int where 0 <= it <= 1
type Small = Int where 0 <= it <= 8

test "no other set is heavier, and each link that's left out has a rival" (
  drawn: [(Column, Small, Small, Small)],
) {
  // The model's time doubles with each link.
  links = drawn.first_items(14)
    .map(((column, left, right, weight)) => { Link { column, left, right, weight } })

  chain = heaviest_of(links)
  expect chain.sum(id => links[id].weight) == model.greatest_weight(links)
  expect chain.map(id => (links[id].column, links[id].left)).is_sorted()
  for id, each in links {
    if chain.has(id) {
      expect chain.count(other => model.clash(each, links[other])) == 1
    } else {
      expect rival(links, chain, each) is some(other)
        and chain.has(other)
        and model.clash(each, links[other])
    }
  }
}

test "a link that fits between two others has no rival" {
  expect rival([link(0, 0), link(2, 2)], [0, 1], link(1, 1)) is none
}
