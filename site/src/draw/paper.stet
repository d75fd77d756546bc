// The newsprint itself: its edges, its creases, its rules and the pages that lie under it.
import gpu
import graphics { RenderPass }
import shading {
  Quad, Rgb, Rgba, Vec2, abs, black, direction, exp, fract, noise, random, smoothstep, vec2,
}
import ../geometry { box_distance }
import ../print/edition { Edition, Sheet }
import ../print/layout { Placement, measure, page_size }
import ./lens { Lens, dot_gain, printers_ink }

const shadow_reach: F32 = 4

// `rules` has the heights of the two printed rules, and `spine` is the x of the folded edge.
pub data Leaf { placement: Placement, stock: Rgb, rules: Vec2, spine: F32 }

// The pages that lie face up, and those whose edges show beneath them.
pub type Piles { tops: gpu.Buffer<Leaf>, beneath: gpu.Buffer<Leaf> }

pub fn Piles.new(edition: Edition) -> Piles {
  Piles {
    tops: gpu.Buffer.of(layer(edition, 0)),
    beneath: gpu.Buffer.of(layer(edition, 2) + layer(edition, 1)),
  }
}

fn layer(edition: Edition, depth: Int) -> List<Leaf> {
  List.filled_by(
    edition.sheets.size,
    k => leaf_of(edition.sheets[k], F32(depth), edition.seed + k * 3 + depth),
  )
}

fn leaf_of(sheet: Sheet, depth: F32, seed: Int) -> Leaf {
  across = sheet.placement.across.rotate(direction((random(seed) - 0.5) * 0.035 * depth))
  origin = sheet.center() + vec2(0.5, 0.7) * depth - (page_size / 2).rotate(across)
  Leaf {
    placement: Placement { origin, across },
    stock: sheet.stock * (1 - depth * 0.05),
    rules: if sheet.layout == :front { vec2(19.3, 22.8) } else { vec2(11, 11.7) },
    spine: if sheet.layout == :page_two { page_size.x } else { 0 },
  }
}

pub fn Piles.draw(self, edit pass: RenderPass, lens: Lens) {
  pass.draw_quads(
    @beneath,
    :premultiplied,
    leaf => leaf.quad(),
    (pixel, leaf) => leaf.cut_out(leaf.stock, pixel.position_2d(), lens),
  )
  pass.draw_quads(
    @tops,
    :premultiplied,
    leaf => leaf.quad(),
    (pixel, leaf) => leaf.cut_out(
      leaf.surface(pixel.position_2d(), lens),
      pixel.position_2d(),
      lens,
    ),
  )
}

fn Leaf.quad(self) -> Quad {
  @placement.quad(vec2(-1, -1) * shadow_reach, page_size + 2 * shadow_reach)
}

// This color inside the page's outline, and its shadow outside.
fn Leaf.cut_out(self, color: Rgb, point: Vec2, lens: Lens) -> Rgba {
  at = @placement.from_table(point) - page_size / 2

  // The press cuts the top and the bottom with a toothed blade.
  outside = box_distance(at, page_size / 2 + vec2(0.3, abs(fract(at.x) - 0.5) * 0.4))
  shade = smoothstep(2.6, -1.2, box_distance(at - vec2(0.7, 0.7), page_size / 2))
  black.with_alpha(shade * shade * 0.45).mix(color.opaque(), lens.coverage(outside))
}

fn Leaf.surface(self, point: Vec2, lens: Lens) -> Rgb {
  at = @placement.from_table(point)
  (@stock * (@creases(at) + fibers(point, lens))).mix(printers_ink, @rule_ink(at, lens))
}

// How much light the paper catches. It was folded across its middle, and curves into its spine.
fn Leaf.creases(self, at: Vec2) -> F32 {
  below_fold = at.y - page_size.y / 2
  fold = exp(-abs(below_fold) / 9) * (0.02 - 0.08 * smoothstep(-0.3, 0.3, below_fold))
  1 + fold - exp(-abs(at.x - @spine) / 3) * 0.16
}

// These are too fine to see from afar, where they would only shimmer.
fn fibers(point: Vec2, lens: Lens) -> F32 {
  if lens.pixel_size > 0.15 { return 0 }
  grain = noise(point.rotate(vec2(4, -6)) * vec2(0.8, 1.8)) - 0.5
  grain * 0.05 * smoothstep(0.15, 0.03, lens.pixel_size)
}

fn Leaf.rule_ink(self, at: Vec2, lens: Lens) -> F32 {
  (thin, thick) = (abs(at.y - @rules.x), abs(at.y - @rules.y))
  ink = lens.coverage(thin - 0.07)
    - lens.coverage(thin + 0.07)
    + lens.coverage(thick - 0.2)
    - lens.coverage(thick + 0.2)
  dot_gain(ink) * lens.coverage(abs(at.x - page_size.x / 2) - measure / 2)
}
