// Three typefaces, made by drawing the same alphabet with different nibs.
import shading { Vec2, direction, vec2 }
import ./alphabet

// A nib is an ellipse, whose radii are `thick` and `thin`. `spacing` is the room between the
// skeletons of neighboring letters.
pub table Face | thick: F32 | thin: F32 | slant: F32 | spacing: F32 {
  text         | 0.95       | 0.5       | 0.0        | 4.0
  bold         | 1.85       | 0.62      | 0.0        | 6.0
  gothic       | 2.1        | 0.5       | 0.7        | 4.6
}

// One straight piece of a letter's skeleton.
pub data Segment { from: Vec2, to: Vec2 }

pub data Nib { radii: Vec2, turn: Vec2 }

data Point { at: Vec2, is_control: Bool, has_serif: Bool }

const curve_pieces = 8

const widths: List<F32> = alphabet.paths.map(((_, path)) => width_of(path))

// A character's place in the alphabet.
pub fn glyph_of(character: Char) -> Size {
  alphabet.paths.find_where(((known, _)) => known == character)
    else panic("the alphabet has no such letter")
}

// How far the pen moves on after this character, in the alphabet's units.
pub fn Face.advance(self, character: Char) -> F32 {
  if character == ' ' { 6 } else { widths[glyph_of(character)] + @spacing }
}

pub fn Face.skeleton(self, glyph: Size) -> List<Segment> {
  var segments = List<Segment>()
  for stroke in alphabet.paths[glyph].1.split('|') {
    points = parse_stroke(stroke)
    corners = @flatten(points)
    for k in 1..corners.size {
      segments.push(Segment { from: corners[k - 1], to: corners[k] })
    }

    // A broad nib that's pulled across its slant leaves the diamond of a gothic letter's foot.
    serif = if self == :gothic { vec2(0.8, -0.8) } else { vec2(1.1, 0) }
    for point in points {
      if point.has_serif {
        segments.push(Segment { from: point.at - serif, to: point.at + serif })
      }
    }
  }

  segments
}

pub fn Face.nib(self) -> Nib { Nib { radii: vec2(@thick, @thin), turn: direction(-@slant) } }

// Stretches the plane so that the nib is a circle of radius 1.
pub fn Nib.measure(self, point: Vec2) -> Vec2 { point.rotate(@turn) / @radii }

// Turns a stroke's curves into corners. Between two control points, the pen passes halfway.
fn Face.flatten(self, points: [Point]) -> List<Vec2> {
  var corners = List<Vec2>()
  for k, point in points {
    if not point.is_control {
      corners.push(point.at)
      continue
    }

    (from, next) = (corners[corners.size - 1], points[k + 1])
    to = if next.is_control { point.at.mix(next.at, 0.5) } else { next.at }
    corners.append(@curve(from, point.at, to))
  }

  corners
}

// A gothic hand breaks each curve into straight strokes.
fn Face.curve(self, from: Vec2, control: Vec2, to: Vec2) -> List<Vec2> {
  if self == :gothic { return [from.mix(control, 0.4), to.mix(control, 0.4), to] }
  List.filled_by(curve_pieces, k => {
    along = F32(k + 1) / curve_pieces
    from.mix(control, along).mix(control.mix(to, along), along)
  })
}

fn width_of(path: Str) -> F32 {
  var width: F32 = 0
  for stroke in path.split('|') {
    for point in parse_stroke(stroke) { width = max(width, point.at.x) }
  }

  width
}

fn parse_stroke(stroke: Str) -> List<Point> {
  stroke.split(' ').list().map(word => parse_point(word) else panic("a letter's path is malformed"))
}

fn parse_point(word: Str) -> Point? {
  (x, y) = (word.strip_prefix("~") else word.strip_prefix("=") else word).cut(',')
  Point {
    at: vec2(F32(try x.to_float()), F32(try (try y).to_float())),
    is_control: word.starts_with("~"),
    has_serif: word.starts_with("="),
  }
}

test "an I is a stem with two serifs" {
  expect Face.bold.skeleton(glyph_of('I')).size == 3
  expect Face.bold.advance('I') == 6 and Face.bold.advance('H') == 14
}
