// Places each state's box inside its parent's.
//
// Boxes go in the order that they're written, in rows or in columns, like words on a page. A parent
// tries many ways to break those lines, and offers its own parent the best for each of a few
// shapes.
import ./grid { Area, Extent, Point }
import ../rules/nesting { Nesting }

// These leave room for wires between the boxes, and round them. Wires start from the sides of a
// box, so they need more there.
const spacing = Extent { width: 6, height: 4 }
const padding = 3

// Each shape is a width for a height of 10.
const shapes = [5, 10, 17, 28, 50]
const screen_shape = 17
const line_lengths_tried = 12

pub data Packing { extent: Extent, boxes: List<Area> }

// A box, and the boxes of the states that are directly inside it.
data Block { extent: Extent, inner: List<(Point, Frozen<Block>)> = [] }

data Plan { is_in_columns: Bool, line_length: Int, is_card_alone: Bool }
data Packer { nesting: Nesting, cards: List<Extent>, slack: Int }

// `cards` has the size of each state's card, which goes in the top left corner of its box. `slack`
// is added to every gap.
pub fn pack(nesting: Nesting, cards: [Extent], slack: Int = 0) -> Packing {
  whole = best_fit(Packer { nesting, cards, slack }.candidates(none), screen_shape)
  var boxes = List<Area>()
  list_boxes(whole, Point { x: 0, y: 0 }, edit boxes)
  Packing { extent: whole.extent, boxes }
}

fn list_boxes(block: Block, origin: Point, edit boxes: List<Area>) {
  for (offset, inner) in block.inner {
    boxes.push(inner.extent.at(origin.plus(offset)))
    list_boxes(inner, origin.plus(offset), edit boxes)
  }
}

fn Packer.best_for_each_shape(self, state: Size) -> List<Frozen<Block>> {
  if @nesting.is_leaf(state) {
    return List.filled(shapes.size, Frozen.of(Block { extent: @cards[state] }))
  }

  blocks = @candidates(state)
  shapes.map(shape => Frozen.of(best_fit(blocks, shape)))
}

// The block that could be drawn largest in a frame of this shape.
fn best_fit(blocks: [Block], shape: Int) -> Block {
  blocks.min_by(
    it => (max(it.extent.width * 10, it.extent.height * shape), it.extent.width * it.extent.height)
  ) else panic("every plan gives a block")
}

fn Packer.candidates(self, parent: Size?) -> List<Block> {
  choices = @nesting.children(parent).map(child => @best_for_each_shape(child))
  card = parent.map(state => @cards[state])
  var blocks = List<Block>()
  for shape in 0..shapes.size {
    children = choices.map(choice => choice[shape])
    for plan in @plans(card, children) { blocks.push(@arrange(card, children, plan)) }
  }

  blocks
}

fn Packer.plans(self, card: Extent?, children: [Frozen<Block>]) -> List<Plan> {
  var found = List<Plan>()
  for is_in_columns in [false, true] {
    gap = @gap(is_in_columns)
    var total = children.sum(child => turn(child.extent, is_in_columns).width + gap.width)
    if card is some(extent) { total += turn(extent, is_in_columns).width }

    // Lines that hold everything, then two thirds of it, a half, two fifths and so on.
    for step in 0..line_lengths_tried + children.size / 8 {
      for is_card_alone in [true, false] {
        found.push(Plan { is_in_columns, line_length: total * 2 / (step + 2), is_card_alone })
      }
    }
  }

  found
}

// Columns are laid out as rows, on their side.
fn turn(extent: Extent, is_turned: Bool) -> Extent {
  if is_turned { Extent { width: extent.height, height: extent.width } } else { extent }
}

fn Packer.gap(self, is_turned: Bool) -> Extent {
  turn(Extent { width: spacing.width + @slack, height: spacing.height + @slack }, is_turned)
}

fn Packer.arrange(self, card: Extent?, children: [Frozen<Block>], plan: Plan) -> Block {
  (gap, margin) = (@gap(plan.is_in_columns), padding + @slack / 2)
  var x = margin, y = margin, right = 0, bottom = 0
  if card is some(upright) {
    extent = turn(upright, plan.is_in_columns)
    (right, bottom) = (extent.width, extent.height)
    if plan.is_card_alone { y = bottom + margin } else { x = right + gap.width }
  }

  var inner = List<(Point, Frozen<Block>)>()
  for child in children {
    extent = turn(child.extent, plan.is_in_columns)
    if x > margin and x + extent.width > plan.line_length { (x, y) = (margin, bottom + gap.height) }

    inner.push((if plan.is_in_columns { Point { x: y, y: x } } else { Point { x, y } }, child))
    (right, bottom) = (max(right, x + extent.width), max(bottom, y + extent.height))
    x += extent.width + gap.width
  }

  Block {
    extent: turn(Extent { width: right + margin, height: bottom + margin }, plan.is_in_columns),
    inner,
  }
}
