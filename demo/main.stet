// Prints an SVG picture of three columns, first padded for print, and then scrolled on a screen.

import level { Layout, Viewport }
import markup
import ./poem { Passage }

const width = 250
const pitch = 300

fn draw_block(passage: Passage, x: Int, top: Int, height: Int) -> Html {
  var lines = List<Html>()
  for at, line in passage.lines {
    lines.push("<text x='{x + 8}' y='{top + (at + 1) * poem.line_height}'>{line}</text>")
  }

  "<rect x='{x}' y='{top}' width='{width}' height='{height}' fill='#eef2f7'/>{lines}"
}

// Each column is moved up by its offset, and so are the ends of its bands.
fn draw(passages: [List<Passage>], layout: Layout, offsets: [Int]) -> List<Html> {
  var shapes = List<Html>()
  for band in layout.bands {
    (x1, x2) = (band.column * pitch + width, (band.column + 1) * pitch)
    (up1, up2) = (offsets[band.column], offsets[band.column + 1])
    upper = "{x1},{band.left.top - up1} {x2},{band.right.top - up2}"
    lower = "{x2},{band.right.bottom - up2} {x1},{band.left.bottom - up1}"
    shapes.push("<polygon points='{upper} {lower}' fill='#bcd0ea'/>")
  }

  for column, texts in passages {
    for at, block in poem.blocks(texts) {
      top = layout.tops[column][at] - offsets[column]
      shapes.push(draw_block(texts[at], column * pitch, top, block.height))
    }
  }

  shapes
}

// A window onto the shapes, under a caption.
fn panel(caption: Str, top: Int, height: Int, shapes: List<Html>) -> Html {
  """
    <text x='20' y='{top - 8}' font-weight='bold'>{caption}</text>
    <svg x='20' y='{top}' width='{2 * pitch + width}' height='{height}'>{shapes}</svg>
    """
}

fn main() {
  passages = poem.passages()
  columns = passages.map(column => poem.blocks(column))
  links = poem.links()

  page = level.pad(columns, links)
  for discard in page.discarded {
    Log.line("Link {discard.link} was discarded: {discard.reason}")
  }

  printed = panel("Padded for print", 30, page.height, draw(passages, page, [0, 0, 0]))

  // The reader has scrolled the Latin until "Soles occidere" is on the reading line.
  viewport = Viewport { height: 150, reading_line: 60 }
  map = level.scroll(columns, links, viewport)
  offsets = map.offsets(0, map.layout.tops[0][3] - viewport.reading_line)
    else panic("the poem is taller than the viewport")
  top = page.height + 80
  scrolled = panel("Scrolled together", top, viewport.height, draw(passages, map.layout, offsets))

  picture: Html = """
    <svg xmlns='http://www.w3.org/2000/svg' width='890' height='{top + viewport.height + 20}' font-family='serif' font-size='13'>
    {printed}
    {scrolled}
    </svg>
    """
  Console.print(picture.text())
}
