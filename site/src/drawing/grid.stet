// Boxes and wires all lie on one grid, and are measured in its cells.
pub const cell_pixels = 8

pub data Point { x: Int, y: Int }
pub data Extent { width: Int, height: Int }
pub data Area { left: Int, top: Int, right: Int, bottom: Int }

pub fn pixels(cells: Int) -> Int { cells * cell_pixels }

pub fn Point.plus(self, other: Point) -> Point { Point { x: @x + other.x, y: @y + other.y } }

pub fn Extent.at(self, corner: Point) -> Area {
  Area { left: corner.x, top: corner.y, right: corner.x + @width, bottom: corner.y + @height }
}

pub fn Area.width(self) -> Int { @right - @left }

pub fn Area.height(self) -> Int { @bottom - @top }

// The steps from a point to the area, which is 0 on its border or inside it.
pub fn Area.distance(self, point: Point) -> Int {
  max(0, max(@left - point.x, point.x - @right)) + max(0, max(@top - point.y, point.y - @bottom))
}
