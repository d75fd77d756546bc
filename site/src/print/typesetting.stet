// Sets words in lines. Places are in a page's own units, from its top left corner.
import shading { Vec2, vec2 }
import ./alphabet { cap_height }
import ./typeface { Face, glyph_of }

// `size` is the height of a capital, and `squeeze` narrows the letters.
pub data Style { face: Face, size: F32, squeeze: F32 = 1 }

// `at` is the left end of the letter's baseline, and `scale` is the size of the alphabet's unit.
pub data Letter { face: Face, glyph: Size, at: Vec2, scale: Vec2 }

fn Style.scale(self) -> Vec2 { vec2(@squeeze, 1) * (@size / cap_height) }

pub fn Style.width(self, text: Str) -> F32 {
  var width: F32 = 0
  for character in text.chars { width += @face.advance(character) }
  width * @scale().x
}

// The same style, squeezed further if the text would be wider than this.
pub fn Style.fitted(self, text: Str, width: F32) -> Style {
  Style { ..self, squeeze: @squeeze * min(width / @width(text), 1) }
}

pub fn Style.set(self, text: Str, start: Vec2) -> List<Letter> {
  var letters = List<Letter>(), x = start.x + @face.spacing / 2 * @scale().x
  for character in text.chars {
    if character != ' ' {
      letters.push(Letter {
        face: @face,
        glyph: glyph_of(character),
        at: vec2(x, start.y),
        scale: @scale(),
      })
    }

    x += @face.advance(character) * @scale().x
  }

  letters
}

pub fn Style.set_centered(self, text: Str, middle: Vec2) -> List<Letter> {
  @set(text, middle - vec2(@width(text) / 2, 0))
}

test "a long line is squeezed to fit, and a short one is left alone" {
  style = Style { face: :bold, size: 7 }
  expect style.width("HI") == 10
  expect style.fitted("HI", 5).width("HI") == 5
  expect style.fitted("HI", 50) == style
  expect style.set_centered("H I", vec2(50, 9)).map(letter => letter.at.x) == [45, 55]
}
