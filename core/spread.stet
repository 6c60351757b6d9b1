// Places the blocks of one column around its anchors.

import ./input { Block, Length }

// The space that has been added above a block.
pub spec fn padding_above(blocks: [Block], tops: [Int], at: Int) -> Int {
  tops[at] - blocks[at].gap - if at == 0 { 0 } else { tops[at - 1] + blocks[at - 1].height }
}

// Each block is below the one before it, by at least its gap, and by just that if it's closed.
pub spec fn is_stacked(blocks: [Block], tops: [Int]) -> Bool {
  tops.size == blocks.size and every at in 0..blocks.size {
    padding_above(blocks, tops, at) >= 0
      and (blocks[at].stretch > 0 or padding_above(blocks, tops, at) == 0)
  }
}

// The padding above each anchor is no less than that above an earlier one, and is only more if a
// gap between them is open.
pub spec fn can_place(blocks: [Block], anchors: [Int?]) -> Bool {
  anchors.size == blocks.size and every b, anchor in anchors {
    if anchor is some(top) {
      padding = top - input.unpadded_top(blocks, b)
      stretch = input.stretch_of(blocks[..b + 1])
      can_take(padding, stretch) and every a in 0..b {
        if anchors[a] is some(above) {
          can_take(
            padding - (above - input.unpadded_top(blocks, a)),
            stretch - input.stretch_of(blocks[..a + 1]),
          )
        }
      }
    }
  }
}

spec fn can_take(padding: Int, stretch: Int) -> Bool {
  padding == 0 or (padding > 0 and stretch > 0)
}

// Returns the top of each block. `anchors` has the tops that are already settled. The padding that
// one needs is shared by the gaps back to the anchor before it, and there's none after the last.
pub fn place(blocks: [Block], anchors: [Int?]) -> List<Int> {
  require anchors.size == blocks.size
  proved require can_place(blocks, anchors)
  claim is_stacked(blocks, result)
  claim every at, anchor in anchors { anchor is none or anchor == result[at] }

  var paddings = List<Length>(), bottom = 0
  for at, anchor in anchors {
    invariant paddings.size <= at and bottom == input.length_of(blocks[..at]) + paddings.sum()
    invariant paddings.size == 0 or anchors[paddings.size - 1] is not none
    invariant every done in 0..paddings.size { blocks[done].stretch > 0 or paddings[done] == 0 }
    invariant every done in 0..at {
      if anchors[done] is some(top) {
        done < paddings.size
          and top == input.unpadded_top(blocks, done) + paddings[..done + 1].sum()
      }
    }

    bottom += blocks[at].gap
    if anchor is some(top) {
      paddings.append(share_out(top - bottom, blocks[paddings.size..at + 1]))
      bottom = top
    }

    bottom += blocks[at].height
  }

  paddings.grow_to(blocks.size, 0)
  stack(blocks, paddings)
}

// Splits the padding by the gaps' stretches. It rounds the running total, and not each share, so
// that the shares add up exactly.
fn share_out(padding: Length, blocks: [Block]) -> List<Length> {
  proved require can_take(padding, input.stretch_of(blocks))
  claim result.size == blocks.size and result.sum() == padding
  claim every at in 0..blocks.size { blocks[at].stretch > 0 or result[at] == 0 }

  if padding == 0 { return List.filled(blocks.size, 0) }
  whole = blocks.sum(block => block.stretch)
  var shares = List<Length>(), stretch = 0, given = 0
  for at, block in blocks {
    invariant stretch == blocks[..at].sum(each => each.stretch)
    invariant shares.size == at and shares.sum() == given
    invariant given * whole <= padding * stretch < (given + 1) * whole
    invariant every done in 0..at { blocks[done].stretch > 0 or shares[done] == 0 }

    stretch += block.stretch
    due = padding.mul_div(stretch, whole, :floor) else panic("a part of the padding fits")
    shares.push(due - given)
    given = due
  }

  shares
}

fn stack(blocks: [Block], paddings: [Length]) -> List<Int> {
  require paddings.size == blocks.size
  claim result.size == blocks.size
  claim every at in 0..blocks.size { padding_above(blocks, result, at) == paddings[at] }
  claim every at, top in result {
    top == input.unpadded_top(blocks, at) + paddings[..at + 1].sum()
  }

  var tops = List<Int>(), bottom = 0
  for at, block in blocks {
    top = bottom + block.gap + paddings[at]
    tops.push(top)
    bottom = top + block.height
  }

  tops
}
