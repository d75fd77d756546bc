// Where things go on a page, and where a page lies on the table.
import shading { Quad, Vec2, vec2 }

pub const page_size = vec2(120, 148)
pub const margin: F32 = 7
pub const measure: F32 = page_size.x - 2 * margin
pub const photo_size = vec2(measure, 51)

pub const column_count = 4
const gutter_width: F32 = 4.4
pub const column_width: F32 = (measure - (column_count - 1) * gutter_width) / column_count

// A feature is a headline, a photograph and a caption. These are measured down from its top.
pub const opening_baseline: F32 = 6.2
pub const nouns_baseline: F32 = 16.6
const photo_top: F32 = 20.4
pub const caption_baseline: F32 = 74.6

// `divide` is the strip of bare paper between the feature and the text.
pub table Layout | feature_top: F32 | divide: F32 | text_top: F32 | text_bottom: F32 {
  front          | 24               | 101.8       | 104           | 142
  page_two       | 66.4             | 64.4        | 13            | 62
  page_three     | 13               | 90.8        | 93            | 142
}

pub fn Layout.photo_corner(self) -> Vec2 { vec2(margin, @feature_top + photo_top) }

pub fn column_left(column: Int) -> F32 { margin + F32(column) * (column_width + gutter_width) }

// The middle of the gutter that's left of a column. The margins count as the first and the last.
pub fn gutter_x(column: Int) -> F32 {
  if column == 0 { return margin / 2 }
  if column == column_count { return page_size.x - margin / 2 }
  column_left(column) - gutter_width / 2
}

// How something lies on the table. `origin` is its top left corner, and `across` is the direction
// of its top edge.
pub data Placement { origin: Vec2, across: Vec2 }

pub fn Placement.to_table(self, point: Vec2) -> Vec2 { @origin + point.rotate(@across) }

pub fn Placement.from_table(self, point: Vec2) -> Vec2 {
  (point - @origin).rotate(vec2(@across.x, -@across.y))
}

pub fn Placement.up(self) -> Vec2 { vec2(0, -1).rotate(@across) }

// Where a rectangle of the page lies on the table.
pub fn Placement.quad(self, corner: Vec2, size: Vec2) -> Quad {
  Quad {
    center: @to_table(corner + size / 2),
    across: @across * (size.x / 2),
    down: @up() * (size.y / -2),
  }
}
