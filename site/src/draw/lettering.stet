// Draws letters from an atlas, which is made once from the typefaces.
import gpu
import graphics { Fragment, RenderPass, Sampler, Texture }
import shading { Quad, Rgba, Vec2, rgba, saturate, smoothstep, mix, vec2 }
import ../geometry { line_distance }
import ../print/alphabet
import ../print/layout { Placement }
import ../print/typeface { Face, Nib, Segment }
import ../print/typesetting { Letter }
import ./batch
import ./lens { Lens, dot_gain, printers_ink }

const cells_across = 20
const cells_down = 10
const cell_width = 96
const cell_height = 112
const texels_per_unit = 4

// These are in the alphabet's units. `origin` is where a letter's baseline starts in its cell.
const cell = vec2(cell_width, cell_height) / texels_per_unit
const origin = vec2(5, 20)
const atlas_size = cell * vec2(cells_across, cells_down)

// A letter on the table. `corner` is where its cell starts in the atlas.
pub data Sort { quad: Quad, corner: Vec2 }

// Sorts that have been sent to the GPU. A claim can't read a buffer, so it reads `sent`.
pub type Forme { pub readonly sorts: gpu.Buffer<Sort>, pub readonly sent: ProofOnly<List<Sort>> }

pub fn Forme.new(sorts: List<Sort>) -> Forme {
  Forme { sorts: gpu.Buffer.of(sorts), sent: proof_only(sorts) }
}

// One cell of the atlas. Its letter is drawn with `nib`, along the segments from `first` to `end`.
data Matrix { nib: Nib, first: u32, end: u32 }

fn cell_corner(face: Face, glyph: Size) -> Vec2 {
  index = Int(face) * alphabet.paths.size + glyph
  vec2(F32(index % cells_across), F32(index / cells_across)) * cell
}

// The segments are kept as their nib measures them, which saves each texel that work.
fn cut_matrices() -> (gpu.Buffer<Matrix>, gpu.Buffer<Segment>) {
  var matrices = List<Matrix>(), segments = List<Segment>()
  for face in Face.all {
    nib = face.nib()
    for glyph in 0..alphabet.paths.size {
      first = u32(segments.size)
      segments.append(face.skeleton(glyph)
        .map(piece => Segment { from: nib.measure(piece.from), to: nib.measure(piece.to) }))
      matrices.push(Matrix { nib, first, end: u32(segments.size) })
    }
  }

  (gpu.Buffer.of(matrices), gpu.Buffer.of(segments))
}

// Red falls through a half at a letter's edge, which keeps large letters sharp. Green is the ink
// itself, which averages properly when letters are small.
pub fn make_atlas() -> Texture {
  (matrices, segments) = cut_matrices()
  sampler = Sampler { repeats: false, srgb: false, most_mipmaps: 5 }
  atlas = graphics.create_writable_texture(
    cell_width * cells_across,
    cell_height * cells_down,
    :rgba8,
    sampler,
  )
  atlas.fill((column, row) => {
    (x, y) = (u32.wrap(column), u32.wrap(row))
    matrix = try matrices.items().get(y / cell_height * cells_across + x / cell_width)
    at = (vec2(F32(x % cell_width), F32(y % cell_height)) + 0.5) / texels_per_unit
    matrix.texel((at - origin) * vec2(1, -1), segments.items())
  })

  atlas
}

fn Matrix.texel(self, at: Vec2, segments: [Segment]) -> Rgba? {
  point = @nib.measure(at)
  var distance: F32 = 2
  for index in @first..@end {
    segment = try segments.get(index)
    distance = min(distance, line_distance(point, segment.from, segment.to))
  }

  rgba(1 - distance / 2, smoothstep(1.15, 0.85, distance), 0, 1)
}

pub fn place(letters: [Letter], placement: Placement) -> List<Sort> {
  letters.map(letter => Sort {
    quad: placement.quad(letter.at - origin * letter.scale, cell * letter.scale),
    corner: cell_corner(letter.face, letter.glyph),
  })
}

pub fn draw(
  edit pass: RenderPass,
  lens: Lens,
  atlas: Texture,
  sorts: gpu.Buffer<Sort>,
  opacity: F32,
) {
  batch.draw(
    edit pass,
    lens,
    sorts,
    sort => (sort.quad, sort),
    (pixel, uv, sort) => {
      printers_ink.with_alpha(dot_gain(sort.ink(pixel, uv, lens, atlas)) * opacity)
    },
  )
}

fn Sort.ink(self, pixel: Fragment, uv: Vec2, lens: Lens, atlas: Texture) -> F32 {
  texel = pixel.sample_with_bias(atlas, (@corner + uv * cell) / atlas_size, -0.4)
  sharp = saturate((texel.r - 0.5) / max(pixel.width_of(_ => texel.r), 0.001) + 0.5)
  pixels_high = @quad.down.length() * 2 / lens.pixel_size
  mix(texel.g, sharp, smoothstep(70, 120, pixels_high))
}
