// A figure is a list of shapes. Each is drawn at about 100 units across, and then fitted to its
// place.
import shading { Vec2, srgb, vec2 }
import ./shapes { Bounds, Paint, Shape, limb }

pub type Figure = List<Shape>

// This is about one dot of a photograph.
const outline_width: F32 = 0.55
const border_width: F32 = 1.7

pub fn bounds(figure: [Shape]) -> Bounds {
  var all = figure[0].bounds()
  for shape in figure { all = all.joined(shape.bounds()) }
  all
}

// About how far a point is outside the figure. A thin oval's own estimate falls well short beyond
// its ends, where its box gives a better one.
pub fn distance(figure: [Shape], at: Vec2) -> F32 {
  var least: F32 = 1e9
  for shape in figure {
    from_box = shape.bounds().distance(at) - shape.swell
    if from_box < least { least = min(least, max(shape.distance(at), from_box)) }
  }

  least
}

pub fn moved(figure: [Shape], scale: F32, x: F32, y: F32) -> Figure {
  figure.map(shape => shape.moved(scale, vec2(x, y)))
}

// As large as it can be in a box of this size, standing with its middle over (x, y).
pub fn stood(figure: [Shape], x: F32, y: F32, width: F32, height: F32) -> Figure {
  fitted(figure, vec2(0.5, 0), vec2(x, y), vec2(width, height))
}

// The same, but centered on (x, y).
pub fn centered(figure: [Shape], x: F32, y: F32, width: F32, height: F32) -> Figure {
  fitted(figure, vec2(0.5, 0.5), vec2(x, y), vec2(width, height))
}

fn fitted(figure: [Shape], anchor: Vec2, place: Vec2, room: Vec2) -> Figure {
  if figure.is_empty() { return [] }
  extent = bounds(figure)
  scale = min(room.x / extent.size().x, room.y / extent.size().y)
  offset = place - (extent.low + extent.size() * anchor) * scale
  moved(figure, scale, offset.x, offset.y)
}

pub fn both_sides(half: [Shape]) -> Figure { half.flat_map(shape => [shape, shape.mirrored()]) }

// A dark line around the whole figure keeps it legible in coarse halftone.
pub fn outlined(figure: Figure) -> Figure {
  figure.map(shape => Shape { ..shape, color: srgb(Paint.ink.hex), swell: outline_width }) + figure
}

// Outlined, and then edged in white, which sets it off from anything that it's drawn over.
pub fn bordered(figure: Figure) -> Figure {
  figure.map(shape => Shape { ..shape, color: srgb(Paint.white.hex), swell: border_width })
    + outlined(figure)
}

// A line through some points, whose radius goes from `first` to `last`.
pub fn path(paint: Paint, first: F32, last: F32, points: [(F32, F32)]) -> Figure {
  taper = (last - first) / F32(points.size - 1)
  List.filled_by(points.size - 1, k => {
    (from, to, radius) = (points[k], points[k + 1], first + taper * F32(k))
    limb(paint, from.0, from.1, radius, to.0, to.1, radius + taper)
  })
}

// Copies of a figure in a row, each `dx` and `dy` on from the last.
pub fn repeated(figure: [Shape], count: Size, dx: F32, dy: F32 = 0) -> Figure {
  var all = List<Shape>()
  for k in 0..count { all.append(moved(figure, 1, dx * F32(k), dy * F32(k))) }
  all
}

// Spokes around the origin, which taper from radius `root` to radius `tip`. The first points up.
pub fn spokes(paint: Paint, count: Size, length: F32, root: F32, tip: F32) -> Figure {
  List.filled_by(count, k => {
    end = shapes.toward(90 + 360 * F32(k) / F32(count)) * length
    limb(paint, 0, 0, root, end.x, end.y, tip)
  })
}
