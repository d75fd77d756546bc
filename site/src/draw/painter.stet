// Draws the world, from the table upward. All that's kept on the GPU is here, and can be made again
// from the world if the browser takes the GPU away.
import browser
import gpu
import graphics { Frame, RenderPass, Texture }
import shading { black, sin }
import ../life/ferry
import ../life/lodging
import ../life/outbreak { Outbreak }
import ../life/trail { Trail }
import ../print/display
import ../print/edition { Edition, sheet_count }
import ../rules/headline { Mark }
import ../world { Moved, World }
import ./annotations
import ./breakfast
import ./crockery
import ./feature { Feature }
import ./holds
import ./lens { Lens }
import ./lettering { Sort }
import ./paper { Piles }
import ./photograph { Exposure }
import ./relief { Piece }
import ./romance
import ./room
import ./swimmers { Cohorts }

pub type Painter {
  atlas: Texture,
  breakfast: gpu.Buffer<Piece>,
  piles: Piles,
  standing_type: gpu.Buffer<Sort>,
  features: List<Feature>,
  cohorts: Cohorts,
}

pub fn Painter.new(outbreak: Outbreak) -> Painter {
  Painter {
    atlas: lettering.make_atlas(),
    breakfast: gpu.Buffer.of(breakfast.lay_table()),
    piles: Piles(outbreak.edition),
    standing_type: gpu.Buffer.of(standing_type(outbreak.edition)),
    features: List.filled_by(
      sheet_count,
      k => Feature(outbreak.edition.sheets[k], outbreak.desks[k].story),
    ),
    cohorts: Cohorts(outbreak),
  }
}

// The print that stays the same all morning.
fn standing_type(edition: Edition) -> List<Sort> {
  edition.sheets.flat_map(
    sheet => lettering.place(
      sheet.print.letters + display.nameplate(sheet, edition.seed),
      sheet.placement,
    )
  )
}

pub fn Painter.draw(edit self, world: World, moved: Moved, canvas: HTMLCanvasElement) {
  @catch_up(world, moved)
  var frame = Frame.new(canvas)
  area = world.camera.area()
  lens = Lens { area, pixel_size: area.size.y / F32(frame.height), time: world.outbreak.time() }
  light = room.render_light(edit frame, lens)
  frame.render_to_screen(black, (edit pass) => {
    pass.camera = area
    @draw_scene(edit pass, lens, world.outbreak)
    pass.fill_with_alpha(:multiply, pixel => light.sample(pixel.uv))
    if world.trail is some(trail) {
      draw_trail(edit pass, lens, world.outbreak, trail)
      if world.grip is :swimmer(_, _) {
        ring_free_gaps(edit pass, lens, world.outbreak, trail.mark)
      }
    }
  })
}

fn Painter.catch_up(edit self, world: World, moved: Moved) {
  claim every index, desk in world.outbreak.desks {
    index < @features.size and @features[index].shows(desk.story)
  }

  outbreak = world.outbreak
  for index, desk in outbreak.desks { @features[index].catch_up(desk.story) }
  @cohorts.catch_up(outbreak)
  match moved {
    :nobody => {}
    :one(slot) => @cohorts.refresh(outbreak, slot)
    :several => @cohorts = Cohorts(outbreak)
  }
}

fn Painter.draw_scene(self, edit pass: RenderPass, lens: Lens, outbreak: Outbreak) {
  room.draw_table(edit pass, lens)
  @draw_papers(edit pass, lens, outbreak)
  relief.draw(edit pass, lens, @breakfast)
  crockery.draw_rings(edit pass, lens, outbreak.cup.rings)
  romance.draw(edit pass, lens, outbreak)
  holds.draw(edit pass, lens, outbreak)
  @cohorts.draw(edit pass, lens)
  crockery.draw_cup(edit pass, lens, outbreak.cup)
}

fn Painter.draw_papers(self, edit pass: RenderPass, lens: Lens, outbreak: Outbreak) {
  @piles.draw(edit pass, lens)
  lettering.draw(edit pass, lens, @atlas, @standing_type, 1)
  annotations.draw_rings(edit pass, lens, [outbreak.edition.misprint()], 1.7)
  for index, sheet in outbreak.edition.sheets {
    @features[index].draw(edit pass, lens, @atlas, Exposure(sheet, outbreak.desks[index]))
  }
}

// The room goes dim, so that the trail shines. The mark itself is shown magnified.
fn draw_trail(edit pass: RenderPass, lens: Lens, outbreak: Outbreak, trail: Trail) {
  (points, seconds_lit) = (trail.points(outbreak), lens.time - trail.lit_at)
  dimness = annotations.house_lights(seconds_lit).opaque()
  pass.fill_with_alpha(:multiply, _ => dimness)
  annotations.draw_trail(edit pass, lens, points, seconds_lit)

  radius = max((lens.area.size.x + lens.area.size.y) / 480, 0.25)
  annotations.draw_spotlight(edit pass, points[0], radius * 6)
  swimmers.draw_specimen(edit pass, lens, trail.mark, points[0], radius)
}

// Shows where the mark that's being carried could go.
fn ring_free_gaps(edit pass: RenderPass, lens: Lens, outbreak: Outbreak, mark: Mark) {
  gaps = ferry.free_gaps(outbreak, mark).map(berth => lodging.place_of(outbreak, berth))
  annotations.draw_rings(edit pass, lens, gaps, 2.6 + sin(lens.time * 5) * 0.2)
}
