// Where each word of a chain goes in the picture of a dream.

pub data Point { x: F64, y: F64 }

pub data Layout { width: F64, height: F64, points: List<Point> }

pub const word_radius = 58.0
pub const dream_radius = 74.0

// The room that's left below the last word, for the landscape.
const ground = 190.0
const most_in_a_row = 5

// The chain winds from side to side, in rows that are about as long as each other.
pub fn wide(count: Int) -> Layout {
  require count >= 1

  rows = count.ceil_div(most_in_a_row)
  columns = max(count.ceil_div(rows), 2)
  points = List.filled_by(count, i => {
    row = i / columns
    column = if row % 2 == 0 { i % columns } else { columns - 1 - i % columns }
    Point {
      x: 125.0 + 950.0 * F64(column) / F64(columns - 1),
      y: 112.0 + 215.0 * F64(row) + (if column % 2 == 0 { 0.0 } else { 125.0 }),
    }
  })

  Layout { width: 1200.0, height: 260.0 + 215.0 * F64(rows - 1) + ground, points }
}

// On a phone it zigzags down the screen.
pub fn tall(count: Int) -> Layout {
  points = List.filled_by(count, i => Point {
    x: if i % 2 == 0 { 100.0 } else { 320.0 },
    y: 110.0 + 140.0 * F64(i),
  })

  Layout { width: 420.0, height: 140.0 * F64(count) + ground, points }
}

pub fn Point.halfway_to(self, other: Point) -> Point {
  Point { x: (@x + other.x) / 2.0, y: (@y + other.y) / 2.0 }
}

// An S-shaped path between two points, which passes through the point halfway between them.
pub fn ribbon(from: Point, to: Point) -> Text {
  sway = if from.x == to.x { 90.0 } else { (to.x - from.x) * 0.6 }
  "M {from.x} {from.y} C {from.x + sway} {from.y} {to.x - sway} {to.y} {to.x} {to.y}"
}

test "however long a chain is, its words are inside the picture and clear of each other" {
  count = each(1..=60)
  for layout in [wide(count), tall(count)] {
    expect layout.points.size == count
    for i, point in layout.points {
      expect dream_radius < point.x < layout.width - dream_radius
      expect dream_radius < point.y < layout.height - ground
      for other in layout.points[..i] {
        expect (point.x - other.x).hypot(point.y - other.y) > word_radius + dream_radius + 50.0
      }
    }
  }
}
