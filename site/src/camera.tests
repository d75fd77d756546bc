import ./print/edition { Edition }
import ./print/layout { page_size }

const corners: [Vec2; 4] = [vec2(0, 0), vec2(1, 0), vec2(0, 1), vec2(1, 1)]

test "in any window, the viewer can draw back whenever a corner of a paper is out of sight" {
  whole = Camera(whole_table, each(vec2(390, 750), vec2(800, 640), vec2(1920, 1000)))
  expect not whole.can_zoom_out()

  scale: F32 = each(0.5, 1, 1.04, 2)
  outline = Edition(each(1, 2, 42)).sheets
    .flat_map(sheet => corners.map(corner => sheet.placement.to_table(corner * page_size)))
  for x in -1200..=1200 by 10 {
    for y in -800..=800 by 10 {
      camera = whole.dragged(whole.window / 2, vec2(F32(x), F32(y)), scale)
      expect camera.can_zoom_out() or outline.all(corner => camera.sees(corner))
    }
  }
}
