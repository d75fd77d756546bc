// Draws letters from an atlas, which is made once from the typefaces.
import gpu
import graphics { Fragment, RenderPass, Sampler, Texture }
import shading { Camera2d, Quad, Rgba, Vec2, rgba, saturate, smoothstep, mix, transparent, vec2 }
import ../print/alphabet
import ../print/layout { Placement }
import ../print/typeface { Face, Segment }
import ../print/typesetting { Letter }
import ./lens { Lens, dot_gain, printers_ink }

// These sizes are in the alphabet's units. `origin` is where a letter's baseline starts in its
// cell.
const cell = vec2(24, 28)
const origin = vec2(5, 20)
const cells_across = 20
const atlas_size = cell * vec2(cells_across, 10)
const texels_per_unit = 4

// A letter on the table. `corner` is where its cell starts in the atlas.
pub data Sort { quad: Quad, corner: Vec2 }

data NibStroke { segment: Segment, corner: Vec2, radii: Vec2, slant: F32 }

fn cell_corner(face: Face, glyph: Size) -> Vec2 {
  index = Int(face) * alphabet.paths.size + glyph
  vec2(F32(index % cells_across), F32(index / cells_across)) * cell
}

fn nib_strokes() -> List<NibStroke> {
  var strokes = List<NibStroke>()
  for face in Face.all {
    for glyph in 0..alphabet.paths.size {
      (corner, radii) = (cell_corner(face, glyph), vec2(face.thick, face.thin))
      for segment in face.skeleton(glyph) {
        strokes.push(NibStroke { segment, corner, radii, slant: face.slant })
      }
    }
  }

  strokes
}

// Red falls through a half at a letter's edge, which keeps large letters sharp. Green is the ink
// itself, which averages properly when letters are small.
pub fn make_atlas() -> Texture {
  width = (atlas_size.x * texels_per_unit).to_int_clamped(1, 4096)
  height = (atlas_size.y * texels_per_unit).to_int_clamped(1, 4096)
  sampler = Sampler { repeats: false, srgb: false, most_mipmaps: 5 }
  graphics.create_texture_by_drawing(
    width,
    height,
    transparent,
    format: :rgba8,
    sampler: sampler,
    (edit pass) => {
      pass.camera = Camera2d { top_left: Vec2.zero(), size: atlas_size }
      pass.draw_quads(
        gpu.Buffer.of(nib_strokes()),
        :max,
        stroke => stroke.quad(),
        (pixel, stroke) => stroke.texel(pixel.position_2d()),
      )
    },
  )
}

fn NibStroke.quad(self) -> Quad {
  (start, flip) = (@corner + origin, vec2(1, -1))
  Quad.stroke(start + @segment.from * flip, start + @segment.to * flip, 3)
}

fn NibStroke.texel(self, at: Vec2) -> Rgba {
  distance = @segment.nib_distance((at - @corner - origin) * vec2(1, -1), @radii, @slant)
  rgba(saturate(1 - distance / 2), smoothstep(1.15, 0.85, distance), 0, 1)
}

pub fn place(letters: [Letter], placement: Placement) -> List<Sort> {
  letters.map(letter => Sort {
    quad: placement.quad(letter.at - origin * letter.scale, cell * letter.scale),
    corner: cell_corner(letter.face, letter.glyph),
  })
}

pub fn draw(
  edit pass: RenderPass,
  lens: Lens,
  atlas: Texture,
  sorts: gpu.Buffer<Sort>,
  opacity: F32,
) {
  pass.draw_quads(
    sorts,
    :alpha,
    sort => sort.quad,
    (pixel, sort) => {
      printers_ink.with_alpha(dot_gain(sort.ink(pixel, lens, atlas)) * opacity)
    },
  )
}

fn Sort.ink(self, pixel: Fragment, lens: Lens, atlas: Texture) -> F32 {
  texel = pixel.sample_with_bias(atlas, (@corner + pixel.uv * cell) / atlas_size, -0.4)
  sharp = saturate((texel.r - 0.5) / max(pixel.width_of(_ => texel.r), 0.001) + 0.5)
  pixels_high = @quad.down.length() * 2 / lens.pixel_size
  mix(texel.g, sharp, smoothstep(70, 120, pixels_high))
}
