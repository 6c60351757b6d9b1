// Finds, for each pair of columns by itself, the heaviest chain that its gaps allow to be level.
//
// A link is level if its left column has `shift` more padding above it than its right one. From one
// link to the next, the shift can only rise across an open gap on the left, and only fall across
// one on the right. With two columns nothing else matters, so the best chain from a link is that
// link on top of the best chain that may follow it.

import ./chains
import ./input { Link }
import ./sheet { Sheet }
import ./starts { Start, Starts, is_better }

// Ties are settled as in chains.heaviest.
pub fn heaviest(sheet: Sheet, links: [Link]) -> List<Size> {
  proved require links.all(link => sheet.has_link(link))
  claim chains.is_chain(links, result)

  (found, next) = find_chains(links, links.map(link => Place(sheet, link)))
  var firsts = List<Start?>.filled(sheet.heads.size, none)
  for id, link in links {
    heads = (sheet.heads[link.column], sheet.heads[link.column + 1])
    if sheet.can_match(heads, sheet.ends(link))
        and is_better(links, found[id], firsts[link.column]) {
      firsts[link.column] = found[id]
    }
  }

  var chain = List<Size>()
  for first in firsts {
    var following = first?.link
    while following is some(id) {
      chain.push(id)
      following = next[id]
    }
  }

  chain
}

// Where a link is among the gaps. A run is blocks of a column with only closed gaps between them,
// and it's named by the stretch of all the gaps above it.
data Place { column: Int, left: Int, right: Int, left_run: Int, right_run: Int, shift: Int }

fn Place.new(sheet: Sheet, link: Link) -> Place {
  (left_head, right_head) = (sheet.heads[link.column], sheet.heads[link.column + 1])
  (left, right) = sheet.ends(link)
  Place {
    column: link.column,
    left: link.left,
    right: link.right,
    left_run: sheet.stretch(left_head, left),
    right_run: sheet.stretch(right_head, right),
    shift: sheet.distance(right_head, right) - sheet.distance(left_head, left),
  }
}

// The ways to get from one link to the next. One link may follow another just if, for one of these
// steps, it has both a greater stage and a greater key.
type Step = new_left_run | new_right_run | same_runs

type Order = (Int, Int, Int, Int, Int)

// Each stage begins with the one before it, so sorting by the last sorts by them all.
fn Place.stage(self, step: Step) -> Order {
  match step {
    :new_left_run => (@column, @left_run, 0, 0, 0)
    :new_right_run => (@column, @left_run, @right_run, 0, 0)
    :same_runs => (@column, @left_run, @right_run, @shift, @left)
  }
}

// A key begins by negating what the step mustn't change, so that can't rise in both key and stage.
// It ends with a block, since blocks with no height can have one shift in either order.
fn Place.key(self, step: Step) -> Order {
  match step {
    // The shift can rise, or do anything if the right run is new too.
    :new_left_run => (-@column, @right_run, @shift, @right, 0)
    // In the same left run, it can only fall.
    :new_right_run => (-@column, -@left_run, -@shift, @left, 0)
    :same_runs => (-@column, -@left_run, -@right_run, -@shift, @right)
  }
}

// Goes from the bottom up, and returns the best chain that starts at each link, and its next link.
fn find_chains(links: [Link], places: [Place]) -> (List<Start>, List<Size?>) {
  ordered = List<Size>.filled_by(links.size, id => id).sorted_by(id => places[id].stage(:same_runs))
  var found =
    List.filled_by(links.size, id => Start { link: id, weight: links[id].weight, count: 1 })
  var next = List<Size?>.filled(links.size, none)
  var ways = Step.all.map(step => Followers(places, step))
  for id in reverse ordered {
    var best: Start? = none
    for edit followers in ways {
      followers.add_below(links, places, ordered, found, id)
      if followers.best_after(links, id) is some(rest) and is_better(links, rest, best) {
        best = rest
      }
    }

    if best is some(rest) {
      found[id].weight += rest.weight
      found[id].count += rest.count
      next[id] = rest.link
    }
  }

  (found, next)
}

// The chains that one kind of step can lead to, ranked by their keys. The first `waiting` of the
// ordered links haven't been added yet.
type Followers { step: Step, ranks: List<Int>, starts: Starts, waiting: Size }

fn Followers.new(places: [Place], step: Step) -> Followers {
  ranks = ranks_of(places.map(place => place.key(step)))
  Followers { step, starts: Starts(places.size, proof_only(ranks)), ranks, waiting: places.size }
}

// Adds the chains whose links have a greater stage than this one.
fn Followers.add_below(
  edit self,
  links: [Link],
  places: [Place],
  ordered: [Size],
  found: [Start],
  id: Size,
) {
  stage = places[id].stage(@step)
  while ordered.get(@waiting - 1) is some(below) and places[below].stage(@step) > stage {
    @starts.add(links, found[below], @ranks[below])
    @waiting -= 1
  }
}

// The best of them whose link has a greater key than this one.
fn Followers.best_after(self, links: [Link], id: Size) -> Start? {
  @starts.best_from(links, @ranks[id] + 1)
}

// Returns small numbers that compare as the keys do.
fn ranks_of(keys: [Order]) -> List<Int> {
  ordered = List<Size>.filled_by(keys.size, id => id).sorted_by(id => keys[id])
  var ranks = List.filled(keys.size, 0), rank = 0
  for at, id in ordered {
    if keys[ordered[rank]] < keys[id] { rank = at }
    ranks[id] = rank
  }

  ranks
}
