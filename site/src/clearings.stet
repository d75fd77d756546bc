// Which parts of the window are clear. style.css decides that, by where it puts two empty elements.
import browser
import shading { Vec2, vec2 }
import ./camera { Clearing, Viewport }

var for_story: HTMLElement? = none
var for_trail: HTMLElement? = none

pub view Clearings() {
  <div class="story-clearing" on.mount={@for_story = element}></div>
  <div class="trail-clearing" on.mount={@for_trail = element}></div>
}

// This is none until they've been drawn.
pub fn measure(canvas: HTMLElement) -> Viewport? {
  Viewport {
    size: size_of(canvas),
    story_clearing: place_of(try @for_story),
    trail_clearing: place_of(try @for_trail),
  }
}

pub fn size_of(element: HTMLElement) -> Vec2 {
  vec2(F32(max(element.client_width, 1)), F32(max(element.client_height, 1)))
}

fn place_of(clearing: HTMLElement) -> Clearing {
  low = vec2(F32(clearing.offset_left), F32(clearing.offset_top))
  Clearing { low, high: low + size_of(clearing) }
}
