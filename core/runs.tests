import ./breaks
import ./page_model
import ./samples { Sample, sample, verse_sample }

test "each page is padded as a strip of its own pieces and links is" {
  // Marks leave fewer pages with padding to share, so it takes more documents to see as many.
  (has_marks, count) = each((false, 1000), (true, 4000))
  var eased = 0
  for seed in 0..u64(count) {
    for drawn in [sample(seed), verse_sample(seed, 4)] {
      lined = drawn.with_lines(seed)
      document = if has_marks { lined.with_marks(seed) } else { lined }
      strip = document.strip()
      galley = Galley(document.columns, document.links, strip)
      page_height = 20 + Int(seed % 90)
      earliest = breaks.earliest_starts(galley, page_height) catch _ { continue }
      starts = pad_pages(galley, earliest, page_height)
      Galley { columns, kept, .. } = galley
      pieces = List.filled_by(columns.size, column => List.filled_by(columns[column].size, at => {
        cutting.cut(columns[column][at], starts[column][at], page_height)
      }))

      for page in Set.of(pieces.flatten().flatten().map(piece => piece.page)) {
        alone = page_model.excerpt(columns, kept, pieces, page)
        expect Sample { columns: alone.columns, links: alone.links }.strip().tops
          == alone.on_page.map(own => own.map(piece => piece.top))
      }

      expect starts.flatten().map(start => start.page)
        == earliest.flatten().map(start => start.page)
      if starts != earliest { eased += 1 }
    }
  }

  expect eased > 300
}
