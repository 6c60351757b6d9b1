// The demo's text: the start of Catullus 5, a translation, and some notes.

import level { Block, Link }

pub const line_height = 18

pub data Passage { lines: List<Text>, stretch: Int = 1 }

fn passage(text: Str) -> Passage { Passage { lines: text.split('|').map(line => copy line) } }

// No padding may go above a title, so it stays at the top of the page.
fn title(text: Str) -> Passage { Passage { ..passage(text), stretch: 0 } }

pub fn passages() -> List<List<Passage>> {
  latin: List<Passage> = [
    title("CARMEN V"),
    passage("Vivamus, mea Lesbia, atque amemus,"),
    passage("rumoresque senum severiorum|omnes unius aestimemus assis."),
    passage("Soles occidere et redire possunt:"),
    passage("nobis cum semel occidit brevis lux,"),
    passage("nox est perpetua una dormienda."),
    passage("Da mi basia mille, deinde centum,"),
    passage("dein mille altera, dein secunda centum."),
  ]

  english: List<Passage> = [
    title("POEM 5"),
    passage("Let us live, my Lesbia,|and let us love,"),
    passage("and value all the talk|of stern old men|at a single penny."),
    passage("Suns can set and come again."),
    passage("Once our brief light has set,"),
    passage("we sleep one endless night."),
    passage("Give me a thousand kisses,|and then a hundred,"),
    passage("another thousand,|and a second hundred."),
  ]

  notes: List<Passage> = [
    title("NOTES"),
    passage("The as was a small copper coin."),
    passage("""
      The plural makes each day's sun|a new one. The sky renews itself,|and a life doesn't. The point is|made by sound too: one line ends|on the short word lux, light, and|the next begins with nox, night.
      """),
    passage("The kisses are counted like money."),
  ]

  [latin, english, notes]
}

pub fn blocks(column: [Passage]) -> List<Block> {
  column.map(each => Block {
    height: each.lines.size * line_height + 8,
    gap: 6,
    stretch: each.stretch,
    line_height,
  })
}

pub fn links() -> List<Link> {
  var links = List.filled_by(8, at => Link { left: at, right: at, weight: 3 })
  for note, verse in [0, 2, 3, 6] {
    links.push(Link { column: 1, left: verse, right: note, weight: 3 })
  }

  // The last note also refers back to the penny, which can't be level with it as well.
  links.push(Link { column: 1, left: 2, right: 3 })
  links
}
