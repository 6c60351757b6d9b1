import ./breaks
import ./page_model
import ./samples { Sample, sample, verse_sample }

test "each page is padded as a strip of its own pieces and links is" {
  var eased = 0
  for seed in 0..u64(1000) {
    for drawn in [sample(seed), verse_sample(seed, 4)] {
      Sample { columns, links } = drawn.with_lines(seed)
      page_height = 20 + Int(seed % 90)
      input.check(columns, links)
      strip = padding.lay_out(columns, links)
      kept = strip.bands.map(band => links[band.link])
      earliest = breaks.earliest_starts(columns, links, strip, page_height) catch _ { continue }
      starts = pad_pages(columns, kept, earliest, page_height)
      pieces = List.filled_by(columns.size, column => List.filled_by(columns[column].size, at => {
        cutting.cut(columns[column][at], starts[column][at], page_height)
      }))

      for page in Set.of(pieces.flatten().flatten().map(piece => piece.page)) {
        alone = page_model.excerpt(columns, kept, pieces, page)
        input.check(alone.columns, alone.links)
        expect padding.lay_out(alone.columns, alone.links).tops
          == alone.on_page.map(own => own.map(piece => piece.top))
      }

      expect starts.flatten().map(start => start.page)
        == earliest.flatten().map(start => start.page)
      if starts != earliest { eased += 1 }
    }
  }

  expect eased > 300
}
