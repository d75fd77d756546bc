// The shapes that pictures are cut from. In all of the art, y runs up, angles are in degrees, and
// later shapes cover earlier ones.
import math { tau }
import shading { Rgb, Vec2, abs, direction, mix, sign, srgb, vec2 }
import ../geometry { box_distance, line_distance, share_along }

pub table Paint | hex: u32 {
  ink           | 0x16151c
  white         | 0xffffff
  silver        | 0xc4ccd6
  slate         | 0x5f7f9e
  navy          | 0x1f3466
  blue          | 0x1c74d0
  water         | 0x8adcf0
  green         | 0x2c9a3c
  forest        | 0x17632f
  olive         | 0x66782c
  yellow        | 0xffd21a
  gold          | 0xe8a318
  orange        | 0xff7a10
  red           | 0xd81e24
  pink          | 0xff8fb0
  purple        | 0x7a34a8
  brown         | 0x82481e
  tan           | 0xd9a462
  skin          | 0xffcfa6
  sky           | 0xe0edf8
  cream         | 0xfaf0da
  blush         | 0xfae2e8
  meadow        | 0xc8dfb8
  lemon         | 0xffe66e
}

// An oval is centered on `a`, and `b` is its tilt. A limb runs from `a` to `b`, and a block has
// those for corners. A wedge's corners are `a`, `b` and `c`. An arc curves around `a`, its middle
// is in the direction `b`, and `c` is the turn from there to either end.
pub type Form = oval | limb | block | wedge | arc

// `swell` moves the outline outward, by the same amount however the shape is scaled.
pub data Shape {
  form: Form,
  color: Rgb,
  a: Vec2,
  b: Vec2,
  c: Vec2 = Vec2.zero(),
  radii: Vec2 = Vec2.zero(),
  swell: F32 = 0,
}

pub data Bounds { low: Vec2, high: Vec2 }

pub fn toward(degrees: F32) -> Vec2 { direction(degrees * tau / 360) }

pub fn disc(paint: Paint, x: F32, y: F32, radius: F32) -> Shape {
  oval(paint, x, y, radius, radius)
}

pub fn oval(paint: Paint, x: F32, y: F32, wide: F32, high: F32, tilt: F32 = 0) -> Shape {
  Shape {
    form: :oval,
    color: srgb(paint.hex),
    a: vec2(x, y),
    b: toward(tilt),
    radii: vec2(wide, high),
  }
}

// A stroke that tapers from one circle to another.
pub fn limb(paint: Paint, x1: F32, y1: F32, r1: F32, x2: F32, y2: F32, r2: F32) -> Shape {
  Shape {
    form: :limb,
    color: srgb(paint.hex),
    a: vec2(x1, y1),
    b: vec2(x2, y2),
    radii: vec2(r1, r2),
  }
}

pub fn block(paint: Paint, left: F32, bottom: F32, right: F32, top: F32) -> Shape {
  Shape { form: :block, color: srgb(paint.hex), a: vec2(left, bottom), b: vec2(right, top) }
}

pub fn wedge(paint: Paint, x1: F32, y1: F32, x2: F32, y2: F32, x3: F32, y3: F32) -> Shape {
  Shape { form: :wedge, color: srgb(paint.hex), a: vec2(x1, y1), b: vec2(x2, y2), c: vec2(x3, y3) }
}

pub fn arc(paint: Paint, x: F32, y: F32, radius: F32, girth: F32, from: F32, to: F32) -> Shape {
  (middle, half_turn) = (toward((from + to) / 2), toward((to - from) / 2))
  Shape {
    form: :arc,
    color: srgb(paint.hex),
    a: vec2(x, y),
    b: middle,
    c: half_turn,
    radii: vec2(radius, girth),
  }
}

// Scales about the origin, and then moves.
pub fn Shape.moved(self, scale: F32, offset: Vec2) -> Shape {
  moved = Shape { ..self, a: @a * scale + offset, radii: @radii * scale }
  if @form is :oval | :arc { return moved }
  Shape { ..moved, b: @b * scale + offset, c: @c * scale + offset }
}

pub fn Shape.mirrored(self) -> Shape {
  flip = vec2(-1, 1)
  Shape { ..self, a: @a * flip, b: @b * flip, c: if @form == :arc { @c } else { @c * flip } }
}

pub fn Shape.bounds(self) -> Bounds {
  match @form {
    :oval => around(@a, @a, vec2((@b * @radii).length(), (@b.perpendicular() * @radii).length()))
    :limb => around(@a, @a, vec2(1, 1) * @radii.x).joined(around(@b, @b, vec2(1, 1) * @radii.y))
    :block => around(@a, @b, Vec2.zero())
    :wedge => around(@a.min(@b).min(@c), @a.max(@b).max(@c), Vec2.zero())
    :arc => @arc_bounds()
  }
}

fn Shape.arc_bounds(self) -> Bounds {
  low = vec2(@nearest_on_arc(vec2(-1, 0)).x, @nearest_on_arc(vec2(0, -1)).y)
  high = vec2(@nearest_on_arc(vec2(1, 0)).x, @nearest_on_arc(vec2(0, 1)).y)
  around(low, high, vec2(1, 1) * @radii.y)
}

fn Shape.nearest_on_arc(self, outward: Vec2) -> Vec2 {
  end = @b.rotate(vec2(@c.x, if @b.cross(outward) < 0 { -@c.y } else { @c.y }))
  @a + (if outward.dot(@b) >= @c.x { outward } else { end }) * @radii.x
}

fn around(a: Vec2, b: Vec2, room: Vec2) -> Bounds {
  Bounds { low: a.min(b) - room, high: a.max(b) + room }
}

pub fn Bounds.joined(self, other: Bounds) -> Bounds {
  Bounds { low: @low.min(other.low), high: @high.max(other.high) }
}

pub fn Bounds.center(self) -> Vec2 { @low.mix(@high, 0.5) }

pub fn Bounds.size(self) -> Vec2 { @high - @low }

pub fn Bounds.distance(self, at: Vec2) -> F32 { box_distance(at - @center(), @size() / 2) }

// About how far a point is outside the shape.
pub fn Shape.distance(self, at: Vec2) -> F32 {
  distance = match @form {
    :oval => oval_distance((at - @a).rotate(@b * vec2(1, -1)), @radii)
    :limb => line_distance(at, @a, @b) - mix(@radii.x, @radii.y, share_along(at, @a, @b))
    :block => box_distance(at - @a.mix(@b, 0.5), (@b - @a).abs() / 2)
    :wedge => @wedge_distance(at)
    :arc => (at - @nearest_on_arc((at - @a).normalize_or_zero())).length() - @radii.y
  }

  distance - @swell
}

fn oval_distance(offset: Vec2, radii: Vec2) -> F32 {
  scaled = (offset.abs() + 0.001) / radii
  (scaled.length() - 1) * scaled.length() / (scaled / radii).length()
}

fn Shape.wedge_distance(self, at: Vec2) -> F32 {
  edge = min(line_distance(at, @a, @b), min(line_distance(at, @b, @c), line_distance(at, @c, @a)))
  sides =
    sign((@b - @a).cross(at - @a)) + sign((@c - @b).cross(at - @b)) + sign((@a - @c).cross(at - @c))
  if abs(sides) > 2.5 { -edge } else { edge }
}
