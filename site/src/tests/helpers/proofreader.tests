// Helpers for the tests that compare a story on the screen with the one that should be there.
import shading { Vec2, srgb, vec2 }
import test_tabs { BrowserTab, TestColor }
import ../../art/composition
import ../../art/shapes { Paint }
import ../../camera { Camera }
import ../../print/edition { Sheet }
import ../../print/layout { photo_size }
import ../../print/typesetting { Letter }
import ../../rules/headline { Scene }
import ./viewer { color_at }

// One sheet, as a tab shows it.
pub data Sighting { tab: BrowserTab, camera: Camera, sheet: Sheet }

// The percentage of these letters that have ink on all of their upright strokes. The level ones are
// too thin to find from afar.
pub fn Sighting.legibility(self, letters: [Letter]) -> Int {
  inked = letters.count(letter => {
    uprights =
      letter.face.skeleton(letter.glyph).filter(piece => (piece.to.y - piece.from.y).abs() > 1.2)
    uprights.all(
      piece => @has_ink(letter.at + piece.from.mix(piece.to, 0.3) * vec2(1, -1) * letter.scale)
    )
  })

  inked * 100 / letters.size
}

fn Sighting.has_ink(self, on_page: Vec2) -> Bool {
  color_at(@tab, @camera.to_window(@sheet.placement.to_table(on_page))).r < 165
}

pub fn Sighting.likeness(self, scene: Scene) -> Int { likeness(scene, at => @color_in_photo(at)) }

// Of some places that are well inside this scene's figures, the percentage that have their paint.
pub fn likeness(scene: Scene, color_of: fn(Vec2) -> TestColor) -> Int {
  picture = composition.compose(scene)
  var tried = 0, alike = 0
  for x in 2..104 by 3 {
    for y in 2..50 by 3 {
      at = vec2(F32(x), F32(y))
      shape = picture.last_where(one => one.distance(at) < 1) else continue
      paint = Paint.all.first_where(one => srgb(one.hex) == shape.color) else continue
      if shape.distance(at) > -1 or paint is :sky | :cream | :blush | :meadow { continue }

      tried += 1
      if looks_like(color_of(at), paint) { alike += 1 }
    }
  }

  alike * 100 / tried
}

// In the art's terms, where y runs up.
pub fn Sighting.color_in_photo(self, at: Vec2) -> TestColor {
  color_at(@tab, @camera.to_window(@sheet.photo().to_table(vec2(at.x, photo_size.y - at.y))))
}

// The halftone and the morning light both change a color a little.
fn looks_like(color: TestColor, paint: Paint) -> Bool {
  hex = Int(paint.hex)
  [color.r - hex / 65536, color.g - hex / 256 % 256, color.b - hex % 256].all(off => off.abs() < 75)
}
