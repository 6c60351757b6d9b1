// Why `heaviest` finds the heaviest chain that the gaps allow.
//
// The three steps lead to just the links that may follow. So the chain that's found for a link
// weighs at least as much as that link on top of the one found for any of those, and no allowed
// chain weighs more than the one that's found for its first link.

part of fitting

spec fn is_site(sheet: Sheet, link: Link, site: Site) -> Bool {
  sheet.has_link(link)
    and site.column == link.column
    and site.left == link.left
    and site.right == link.right
    and site.left_stanza == sheet.stretch_to(sheet.left_of(link))
    and site.right_stanza == sheet.stretch_to(sheet.right_of(link))
    and site.shift == sheet.top_of(sheet.right_of(link)) - sheet.top_of(sheet.left_of(link))
}

spec fn leads(step: Step, above: Site, below: Site) -> Bool {
  above.stage(step) < below.stage(step) and above.key(step) < below.key(step)
}

spec fn some_step_leads(above: Site, below: Site) -> Bool {
  leads(:new_left_stanza, above, below)
    or leads(:new_right_stanza, above, below)
    or leads(:same_stanzas, above, below)
}

proof fn steps_match_gaps(sheet: Sheet, a: Link, b: Link, above: Site, below: Site) {
  require is_site(sheet, a, above), is_site(sheet, b, below)
  claim may_follow(sheet, a, b) == some_step_leads(above, below)
}

// Each link is listed once, and no stage falls.
spec fn is_ordered(sites: [Site], ordered: [Size], step: Step) -> Bool {
  ordered.size == sites.size
    and ordered.all(id => id < sites.size)
    and (every id in 0..sites.size { ordered.has(id) })
    and every j in 0..ordered.size {
      every i in 0..j {
        ordered[i] != ordered[j] and sites[ordered[i]].stage(step) <= sites[ordered[j]].stage(step)
      }
    }
}

spec fn Followers.is_ranked(self, sites: [Site]) -> Bool {
  @ranks.size == sites.size
    and @scores.ranks == @ranks
    and @ranks.all(rank => rank <= @scores.last_rank())
    and every a in 0..sites.size {
      every b in 0..sites.size {
        (@ranks[a] < @ranks[b]) == (sites[a].key(@step) < sites[b].key(@step))
      }
    }
}

// It holds the chains of all the links that aren't waiting. They're among those that are done, from
// `done` on, and have greater stages than all the rest.
spec fn Followers.holds(self, sites: [Site], ordered: [Size], found: [Score], done: Int) -> Bool {
  is_ordered(sites, ordered, @step)
    and @is_ranked(sites)
    and found.size == sites.size
    and 0 <= done <= @waiting <= ordered.size
    and (every at in 0..@waiting { @scores.totals[ordered[at]] is none })
    and (every at in @waiting..ordered.size {
      @scores.totals[ordered[at]] == found[ordered[at]].weight
    })
    and (done == 0 or every at in @waiting..ordered.size {
      sites[ordered[done - 1]].stage(@step) < sites[ordered[at]].stage(@step)
    })
}

spec fn are_ready(
  ways: [Followers],
  sites: [Site],
  ordered: [Size],
  found: [Score],
  done: Int,
) -> Bool {
  ways.size == Step.all.size
    and done <= ordered.size
    and ordered.size == sites.size == found.size
    and ordered.all(id => id < sites.size)
    and every way, followers in ways {
      followers.step == Step.all[way] and followers.holds(sites, ordered, found, done)
    }
}

// Each is the chain that was found for a link of its column that may come first.
spec fn are_firsts(sheet: Sheet, links: [Link], found: [Score], firsts: [Score?]) -> Bool {
  every column, first in firsts {
    if first is some(score) {
      found.get(score.link) == score
        and links.get(score.link) is some(link)
        and link.column == column
        and may_be_first(sheet, link)
    }
  }
}

// Following `next` from a link gives a chain that weighs what was found for it.
spec fn are_reached(sheet: Sheet, links: [Link], found: [Score], next: [Size?]) -> Bool {
  found.size == links.size == next.size and every id, score in found {
    score.link == id
      and score.weight >= links[id].weight
      and if next[id] is some(below) {
        below < links.size
          and may_follow(sheet, links[id], links[below])
          and score.weight == links[id].weight + found[below].weight
      } else {
        score.weight == links[id].weight
      }
  }
}

// This link couldn't start a heavier chain by going on to some other link.
spec fn is_greatest(sheet: Sheet, links: [Link], found: [Score], id: Int) -> Bool {
  0 <= id < links.size == found.size
    and found[id].weight >= links[id].weight
    and every below in 0..links.size {
      if may_follow(sheet, links[id], links[below]) {
        found[id].weight >= links[id].weight + found[below].weight
      }
    }
}

// The highest link that a set has in a pair may be followed by all its others there.
proof fn found_limit_sets(
  sheet: Sheet,
  links: [Link],
  found: [Score],
  ids: [Size],
  column: Int,
  limit: Int,
) {
  require found.size == links.size,
    every id in 0..links.size { is_greatest(sheet, links, found, id) }
  require chains.are_apart(links, ids), are_allowed(sheet, links, ids), limit >= 0
  require every id in ids { links[id].column != column or found[id].weight <= limit }
  decreases ids.size
  claim chains.weight_in(links, ids, column) <= limit

  if chains.highest(links, ids, column) is some(at) {
    first = ids[at]
    rest = ids.without(at)
    found_limit_sets(sheet, links, found, rest, column, found[first].weight - links[first].weight)
  }
}
