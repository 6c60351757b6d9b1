// Prints an SVG picture of three columns, padded for print, scrolled on a screen, and on pages.

import level { Book, Layout, Span, Viewport }
import markup
import ./poem { Passage }

const width = 250
const pitch = 300
const page_height = 240

fn draw_block(texts: [Text], x: Int, top: Int, height: Int) -> Html {
  var lines = List<Html>()
  for at, line in texts {
    lines.push("<text x='{x + 8}' y='{top + (at + 1) * poem.line_height}'>{line}</text>")
  }

  "<rect x='{x}' y='{top}' width='{width}' height='{height}' fill='#eef2f7'/>{lines}"
}

fn draw_band(column: Int, left: Span, right: Span) -> Html {
  (x1, x2) = (column * pitch + width, (column + 1) * pitch)
  corners = "{x1},{left.top} {x2},{right.top} {x2},{right.bottom} {x1},{left.bottom}"
  "<polygon points='{corners}' fill='#bcd0ea'/>"
}

fn raise(span: Span, offset: Int) -> Span {
  Span { top: span.top - offset, bottom: span.bottom - offset }
}

// Each column is moved up by its offset, and so are the ends of its bands.
fn draw(passages: [List<Passage>], layout: Layout, offsets: [Int]) -> List<Html> {
  var shapes = List<Html>()
  for band in layout.bands {
    (left, right) =
      (raise(band.left, offsets[band.column]), raise(band.right, offsets[band.column + 1]))
    shapes.push(draw_band(band.column, left, right))
  }

  for column, texts in passages {
    for at, block in poem.blocks(texts) {
      top = layout.tops[column][at] - offsets[column]
      shapes.push(draw_block(texts[at].lines, column * pitch, top, block.height))
    }
  }

  shapes
}

fn draw_page(passages: [List<Passage>], book: Book, page: Int) -> List<Html> {
  var shapes: List<Html> = [
    "<rect width='{2 * pitch + width}' height='{page_height}' fill='#fbf8f0'/>",
  ]
  for band in book.bands {
    if band.page == page { shapes.push(draw_band(band.column, band.left, band.right)) }
  }

  for column, texts in passages {
    for at, passage in texts {
      var done = 0
      for piece in book.pieces[column][at] {
        lines = passage.lines[done..done + piece.height / poem.line_height]
        if piece.page == page {
          shapes.push(draw_block(lines, column * pitch, piece.top, piece.height))
        }

        done += lines.size
      }
    }
  }

  shapes
}

// A window onto the shapes, under a caption.
fn panel(caption: Str, top: Int, height: Int, shapes: List<Html>) -> Html {
  """
    <text x='20' y='{top - 8}' font-weight='bold'>{caption}</text>
    <svg x='20' y='{top}' width='{2 * pitch + width}' height='{height}'>{shapes}</svg>
    """
}

fn main() {
  passages = poem.passages()
  columns = passages.map(column => poem.blocks(column))
  links = poem.links()

  strip = level.pad(columns, links)
  for discard in strip.discarded {
    Log.line("Link {discard.link} was discarded: {discard.reason}")
  }

  printed = panel("Padded for print", 30, strip.height, draw(passages, strip, [0, 0, 0]))

  // The reader has scrolled the Latin until "Soles occidere" is on the reading line.
  viewport = Viewport { height: 150, reading_line: 60 }
  map = level.scroll(columns, links, viewport)
  offsets = map.offsets(0, map.layout.tops[0][3] - viewport.reading_line)
    else panic("the poem is taller than the viewport")
  top = strip.height + 80
  scrolled = panel("Scrolled together", top, viewport.height, draw(passages, map.layout, offsets))

  book = level.paginate(columns, links, page_height)
  var pages = List<Html>(), bottom = top + viewport.height
  for number in 0..book.page_count {
    caption = "Page {number + 1} of {book.page_count}"
    pages.push(panel(caption, bottom + 50, page_height, draw_page(passages, book, number)))
    bottom += 50 + page_height
  }

  picture: Html = """
    <svg xmlns='http://www.w3.org/2000/svg' width='890' height='{bottom + 20}' font-family='serif' font-size='13'>
    {printed}
    {scrolled}
    {pages}
    </svg>
    """
  Console.print(picture.text())
}
