// Decides where grids go on an A4 page. Lengths are in tenths of a millimeter.
import ./drawing { Frame }
import ./grid { Grid, Side }

pub const page_width = 2100
pub const page_height = 2970

// The part of a page between its heading and its footer.
pub const body = Frame { x: 150, y: 330, width: 1800, height: 2430 }

// The body leaves margins of at least 15 mm on an A4 page.
claim 150 <= body.x and body.x + body.width <= 2100 - 150
claim 150 <= body.y and body.y + body.height <= 2970 - 150

// Each grid has this much room above it, for its caption.
const caption_height = 130
const gutter = 110
const max_square = 140

pub data Layout { columns: Int, rows: Int } where 1 <= columns <= 3 and 1 <= rows <= 4

const layouts = [(1, 1), (1, 2), (2, 1), (2, 2), (2, 3), (3, 4)].map(((columns, rows)) => Layout {
  columns,
  rows,
})

// One page of a section. It holds `count` of the grids, starting at `first`.
pub data PagePlan { first: Int, count: Int, layout: Layout }

// Plans pages for grids of these widths and heights. They all have one layout, unless that would
// take more of them.
pub fn plan_pages(sizes: [(Side, Side)], min_square: Int) -> List<PagePlan> {
  (even, tight) = (alike(sizes, min_square), packed(sizes, min_square))
  if tight.size < even.size { tight } else { even }
}

// Gives every page the layout that the largest grids need.
fn alike(sizes: [(Side, Side)], min_square: Int) -> List<PagePlan> {
  width = sizes.map(size => size.0).max() else return []
  height = sizes.map(size => size.1).max() else return []
  layout = choose(sizes.size, width, height, min_square)
  most = layout.per_page()
  List.filled_by(sizes.size.ceil_div(most), page => PagePlan {
    first: page * most,
    count: min(most, sizes.size - page * most),
    layout,
  })
}

// Fills each page in turn, keeping the grids in order, and gives it a layout of its own. That isn't
// always the fewest pages: no layout is roomy enough for puzzles over 20 squares wide, so they get
// a page each, however shallow they are.
fn packed(sizes: [(Side, Side)], min_square: Int) -> List<PagePlan> {
  var plans = List<PagePlan>(), first = 0
  while first < sizes.size {
    var count = 1
    while first + count < sizes.size and alike(sizes[first..][..count + 1], min_square).size == 1 {
      count += 1
    }

    plans.push(PagePlan { ..alike(sizes[first..][..count], min_square)[0], first })
    first += count
  }

  plans
}

// Chooses the layout that puts `count` grids on the fewest pages, and then the one with the largest
// squares. A grid has a page to itself if sharing one would make them smaller than `min_square`.
pub fn choose(count: Int, width: Side, height: Side, min_square: Int) -> Layout {
  roomy = layouts.filter(layout => layout.square(width, height) >= min_square)
  best = roomy.min_by(layout => (count.ceil_div(layout.per_page()), -layout.square(width, height)))
  best else Layout { columns: 1, rows: 1 }
}

pub fn Layout.per_page(self) -> Int { @columns * @rows }

// Returns the frame of a page's grid, in the middle of its slot.
pub fn Layout.frame(self, position: Int, width: Side, height: Side) -> Frame {
  require 0 <= position < @per_page()
  claim result.width > 0 and result.height > 0
  claim body.x <= result.x and result.x + result.width <= body.x + body.width
  claim body.y <= result.y - caption_height and result.y + result.height <= body.y + body.height

  slot = @slot(position)
  square = @square(width, height)
  Frame {
    x: slot.x + (slot.width - width * square) / 2,
    y: slot.y + (slot.height - height * square) / 2,
    width: width * square,
    height: height * square,
  }
}

// Whatever their sizes, a later grid and its caption are to the right of an earlier grid, or below
// it.
pub proof fn frames_are_apart(layout: Layout, first: Int, second: Int, a: Grid, b: Grid) {
  require 0 <= first < second < layout.per_page()
  claim is_before(layout.frame(first, a.width, a.height), layout.frame(second, b.width, b.height))
}

spec fn is_before(a: Frame, b: Frame) -> Bool {
  a.x + a.width < b.x or a.y + a.height <= b.y - caption_height
}

fn Layout.square(self, width: Side, height: Side) -> Int {
  slot = @slot(0)
  min(min(slot.width / width, slot.height / height), max_square)
}

fn Layout.slot(self, position: Int) -> Frame {
  (across, down) = ((body.width + gutter) / @columns, body.height / @rows)
  Frame {
    x: body.x + position % @columns * across,
    y: body.y + position / @columns * down + caption_height,
    width: across - gutter,
    height: down - caption_height,
  }
}
