test "grids and their captions stay on the page, and apart" (width: Side, height: Side, count: u8) {
  layout = choose(Int(count) + 1, width, height, each(40, 90))
  frames = List.filled_by(layout.per_page(), position => layout.frame(position, width, height))
  for at, frame in frames {
    top = frame.y - caption_height
    expect frame.width >= 40 * width and frame.width * height == frame.height * width
    expect frame.x >= body.x and frame.x + frame.width <= body.x + body.width
    expect top >= body.y and frame.y + frame.height <= body.y + body.height
    expect frames[..at].all(
      other => other.x + other.width < frame.x or other.y + other.height <= top
    )
  }
}

test "a puzzle's squares are at least 6 mm wide, and a key's 4 mm" {
  (wanted, least) = each((90, 60), (40, 40))
  count = each(1, 4, 100)
  for width in 1..=30 {
    for height in 1..=30 {
      expect choose(count, width, height, wanted).frame(0, width, height).width >= least * width
    }
  }
}

test "larger grids get more of the page" {
  expect choose(4, 7, 7, 90).per_page() == 4
  expect choose(4, 11, 11, 90).per_page() == 2
  expect choose(4, 30, 30, 90).per_page() == 1
}

test "each grid has one place, in order, with squares that are large enough" (
  sizes: List<(Side, Side)>,
) {
  (wanted, least) = each((90, 60), (40, 40))
  for plans in [alike(sizes, wanted), packed(sizes, wanted)] {
    var next = 0
    for plan in plans {
      expect plan.first == next and 1 <= plan.count <= plan.layout.per_page()
      for position, (width, height) in sizes[next..][..plan.count] {
        expect plan.layout.frame(position, width, height).width >= least * width
      }

      next += plan.count
    }

    expect next == sizes.size
  }
}

// A seed's booklet has to come out as it always has. It only mixes sizes in its keys.
test "the sizes that the options can ask for keep one layout for each section" (
  width: Side,
  height: Side,
) {
  count = each(1, 4, 5, 13)
  same = List.filled(count, (width, height))
  expect [40, 90].all(least => plan_pages(same, least) == alike(same, least))

  widths: List<Side> = [7, 9, 11]
  for keys in [widths.map(side => (side, side)), widths.map(side => (side, height))] {
    sizes = keys.flat_map(size => List.filled(count, size))
    expect plan_pages(sizes, 40) == alike(sizes, 40)
  }
}
