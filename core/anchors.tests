import ./input { Block, Link }
import ./model
import ./samples { column, fixed, sample }

fn Anchors.join_link(edit self, sheet: Sheet, link: Link) -> Bool {
  (left, right) = sheet.ends(link)
  @join(sheet, left, right)
}

test "a link pushes down the anchors below it, in every column" {
  sheet = Sheet([column([10, 10, 10]), column([30, 5, 5])])
  var anchors = Anchors(sheet)
  expect anchors.join_link(sheet, Link { left: 2, right: 2 })
  expect anchors.join_link(sheet, Link { left: 1, right: 1 })
  expect anchors.tops() == [0, none, 30, 40, 0, none, 30, 40]
}

test "a link that would have to move the top of the strip changes nothing" {
  sheet = Sheet([[fixed(10), fixed(10)], column([30, 5])])
  var anchors = Anchors(sheet)
  expect not anchors.join_link(sheet, Link { left: 1, right: 1 })
  expect anchors.tops() == Anchors(sheet).tops()
}

test "links are leveled exactly when they can be, and as high as they can be" {
  for seed in 0..u64(2000) {
    drawn = sample(seed)
    sheet = Sheet(drawn.columns)
    var anchors = Anchors(sheet), joined = List<Link>()
    for link in drawn.links {
      if joined.any(other => model.clash(link, other)) { continue }
      is_possible = model.highest_tops(drawn.columns, joined + [link]) is not none
      expect anchors.join_link(sheet, link) == is_possible
      if is_possible { joined.push(link) }
    }

    highest = model.highest_tops(drawn.columns, joined) else panic("they were leveled")
    tops = anchors.tops()
    for link in joined {
      (left, right) = sheet.ends(link)
      expect tops[left] == highest[link.column][link.left] and tops[right] == tops[left]
    }
  }
}
