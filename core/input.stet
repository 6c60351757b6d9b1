// What a caller passes in, and the check that it makes sense.

// Lengths are whole numbers, in any unit, so that "level" can mean exactly equal.
pub type Length = Int where it >= 0
pub type Weight = Int where it >= 0
pub type PageHeight = Int where it >= 1

// A passage, and the gap above it. `gap` is the space that's always there. `stretch` is the gap's
// share of any padding that's needed, and a gap whose stretch is 0 allows none. A page may
// end between two of its lines, unless `line_height` is 0. `starts_page` marks it as the first
// thing in its column on its page, along with every block that kept links join to it.
pub data Block {
  height: Length,
  gap: Length = 0,
  stretch: Weight = 1,
  line_height: Length = 0,
  starts_page: Bool = false,
}

// Says that block `left` of `column` corresponds to block `right` of the next column. Columns and
// blocks are counted from 0.
pub data Link { column: Int = 0, left: Int, right: Int, weight: Weight = 1 }

// Whether two links cross, or would need one block to be level with two.
pub spec fn clash(a: Link, b: Link) -> Bool {
  a.column == b.column
    and ((a.left <= b.left and a.right >= b.right) or (a.left >= b.left and a.right <= b.right))
}

pub data BlockId { column: Size, block: Size }

// no_such_block holds the position of the link in the caller's list. The last two are only for
// pages.
pub type Problem =
  | no_such_block(Size)
  | too_tall
  | too_much_stretch
  | too_much_weight
  | does_not_fit(BlockId)
  | too_many_pages

Problem is Shown {
  fn text(self) -> Text {
    match self {
      :no_such_block(link) => "link {link} names a column or a block that doesn't exist"
      :too_tall => "the heights and gaps add up to more than 2^60"
      :too_much_stretch => "the stretches add up to more than 2^60"
      :too_much_weight => "the weights add up to more than 2^60"
      :does_not_fit(id) => "block {id.block} of column {id.column} can't be fitted on a page"
      :too_many_pages => "the book would have more than 1,000,000 pages"
    }
  }
}

// This leaves room in an Int to add a few totals together.
pub const max_total = 1 << 60

fn Link.is_within(self, columns: [List<Block>]) -> Bool {
  0 <= @column < columns.size - 1
    and 0 <= @left < columns[@column].size
    and 0 <= @right < columns[@column + 1].size
}

pub spec fn is_valid(columns: [List<Block>], links: [Link]) -> Bool {
  links.all(link => names_blocks(link, columns))
    and columns.sum(blocks => length_of(blocks)) <= 1 << 60
    and columns.sum(blocks => stretch_of(blocks)) <= 1 << 60
    and links.sum(link => link.weight) <= 1 << 60
}

pub spec fn names_blocks(link: Link, columns: [List<Block>]) -> Bool {
  columns.get(link.column) is some(lefts)
    and columns.get(link.column + 1) is some(rights)
    and lefts.get(link.left) is not none
    and rights.get(link.right) is not none
}

// Every gap allows padding.
pub spec fn are_open(columns: [List<Block>]) -> Bool {
  columns.all(blocks => blocks.all(block => block.stretch > 0))
}

pub spec fn length_of(blocks: [Block]) -> Int {
  claim result >= 0

  blocks.sum(block => block.gap + block.height)
}

pub spec fn stretch_of(blocks: [Block]) -> Int {
  claim result >= 0

  blocks.sum(block => block.stretch)
}

// Where a block starts if there's no padding above it.
pub spec fn unpadded_top(blocks: [Block], at: Int) -> Int {
  length_of(blocks[..at]) + blocks[at].gap
}

pub fn check(columns: [List<Block>], links: [Link]) fails Problem {
  claim succeeds == is_valid(columns, links)

  if links.find_where(link => not link.is_within(columns)) is some(index) {
    fail :no_such_block(index)
  }

  var length = 0, stretch = 0, weight = 0
  for column, blocks in columns {
    invariant length == columns[..column].sum(each => length_of(each)) <= max_total
    invariant stretch == columns[..column].sum(each => stretch_of(each)) <= max_total

    prove columns[..column].sum(each => length_of(each)) + length_of(blocks)
      <= columns.sum(each => length_of(each))
    for at, block in blocks {
      invariant length
        == columns[..column].sum(each => length_of(each)) + length_of(blocks[..at])
        <= max_total
      invariant stretch
        == columns[..column].sum(each => stretch_of(each)) + stretch_of(blocks[..at])
        <= max_total

      length = add_to_total(length, block.gap) else fail :too_tall
      length = add_to_total(length, block.height) else fail :too_tall
      stretch = add_to_total(stretch, block.stretch) else fail :too_much_stretch
    }
  }

  for link in links {
    weight = add_to_total(weight, link.weight) else fail :too_much_weight
  }
}

fn add_to_total(total: Int, amount: Int) -> Int? {
  sum = try total.checked_add(amount)
  if sum <= max_total { sum } else { none }
}
