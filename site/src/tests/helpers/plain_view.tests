// Helpers for the tests that check that nothing covers page three's story.
import shading { Vec2 }
import test_tabs { BoundingBox, BrowserTab, css }
import ../../camera { Camera }
import ../../life/outbreak { Outbreak }
import ./viewer { is_inside, opening_view, story_corners }

pub fn expect_apart(boxes: [BoundingBox]) {
  for index, box in boxes { expect not boxes[..index].any(other => other.overlaps(box)) }
}

pub fn box_around(camera: Camera, places: [Vec2]) -> BoundingBox {
  var low = camera.to_window(places[0]), high = low
  for place in places {
    (low, high) = (low.min(camera.to_window(place)), high.max(camera.to_window(place)))
  }

  BoundingBox {
    x: F64(low.x),
    y: F64(low.y),
    width: F64(high.x - low.x),
    height: F64(high.y - low.y),
  }
}

// Nothing lies over page three's headline, photograph and caption, or over the misprint's ring.
pub fn expect_story_in_plain_view(tab: BrowserTab, model: Outbreak) {
  (camera, story) = (opening_view(tab, model), story_corners(model.edition))
  misprint = [model.edition.misprint() - 2, model.edition.misprint() + 2]
  covers = tab.bounding_boxes(css(".notice, [aria-label='Zoom in'], [aria-label='Show all']"))
  canvas = tab.bounding_box(css("canvas"))
  expect_apart(covers)
  expect covers.all(cover => is_inside(cover, canvas))
  for part in [box_around(camera, story), box_around(camera, misprint)] {
    expect is_inside(part, canvas) and not covers.any(cover => cover.overlaps(part))
  }
}
