// Draws the loose marks. They're kept on the GPU in sixty cohorts, one for each tick of a beat, so
// a frame only has to send those that have just chosen a new glide.
import gpu
import graphics { RenderPass }
import shading { Rgb, Vec2, srgb, vec2 }
import ../life/outbreak { Outbreak }
import ../life/outline { Outline }
import ../life/swimmer { Glide, Pose, Swimmer, ticks_per_beat }
import ../rules/headline { Mark }
import ./anatomy { Body }
import ./lens { Lens, printers_ink }

const inks: [Rgb; 3] = [printers_ink, srgb(0x1546c4), srgb(0xd81c2c)]

const thin_ink = srgb(0x505878)
const coffee_brown = srgb(0x8c4814)
const flush = srgb(0xa01238)

data Sprite { glide: Glide, mark: Mark, color: Rgb, luck: F32 }

// `sent_until` is the last tick whose cohort is up to date.
pub type Cohorts { buffers: List<gpu.Buffer<Sprite>>, sent_until: Size }

pub fn Cohorts.new(outbreak: Outbreak) -> Cohorts {
  buffers = List.filled_by(ticks_per_beat, cohort => send(outbreak.colony.swimmers, cohort))
  Cohorts { buffers, sent_until: outbreak.ticks }
}

pub fn Cohorts.catch_up(edit self, outbreak: Outbreak) {
  for tick in max(@sent_until, outbreak.ticks - ticks_per_beat) + 1..=outbreak.ticks {
    @refresh(outbreak, tick)
  }

  @sent_until = outbreak.ticks
}

// Sends the cohort that this slot is in.
pub fn Cohorts.refresh(edit self, outbreak: Outbreak, slot: Int) {
  @buffers[slot % ticks_per_beat] = send(outbreak.colony.swimmers, slot % ticks_per_beat)
}

fn send(swimmers: [Swimmer], cohort: Int) -> gpu.Buffer<Sprite> {
  var sprites = List<Sprite>()
  for slot in cohort..swimmers.size by ticks_per_beat { sprites.push(Sprite(swimmers[slot])) }
  gpu.Buffer.of(sprites)
}

pub fn Cohorts.draw(self, edit pass: RenderPass, lens: Lens) {
  for sprites in @buffers { draw(edit pass, lens, sprites) }
}

// One mark by itself, upright and wriggling.
pub fn draw_specimen(edit pass: RenderPass, lens: Lens, mark: Mark, at: Vec2, radius: F32) {
  glide = Glide.still(Pose { at, facing: vec2(0, -1), radius, wag: 0.5 }, lens.time)
  draw(edit pass, lens, gpu.Buffer.of([Sprite { glide, mark, color: inks[Int(mark)], luck: 0 }]))
}

fn draw(edit pass: RenderPass, lens: Lens, sprites: gpu.Buffer<Sprite>) {
  anatomy.draw(edit pass, lens, sprites, sprite => sprite.body(lens.time))
}

fn Sprite.new(swimmer: Swimmer) -> Sprite {
  Sprite { glide: swimmer.glide, mark: swimmer.mark, color: ink_of(swimmer), luck: swimmer.luck.x }
}

// No two are quite the same shade, which keeps a crowd from running into one blot.
fn ink_of(swimmer: Swimmer) -> Rgb {
  match swimmer.errand {
    :courting(_) => flush
    :misprinted | :applying(_) | :lodged(_) | :spare(_) => inks[Int(swimmer.mark)]
    _ if swimmer.mark != :comma => inks[Int(swimmer.mark)]
    else =>
      printers_ink.mix(thin_ink, (1 - swimmer.luck.y).powi(3)).mix(coffee_brown, swimmer.stain)
  }
}

fn Sprite.body(self, time: F32) -> Body {
  pose = @glide.pose_at(time)
  Body {
    at: pose.at,
    facing: pose.facing,
    radius: pose.radius,
    color: @color,
    outline: Outline.swimming(@mark, pose.wag, @luck, time),
  }
}

test "only a semicolon has a dot, and only an exclamation mark has a bar" {
  glide = Glide.still(Pose { at: Vec2.zero(), facing: vec2(0, -1) }, 0)
  bodies = Mark.all.map(mark => Sprite { glide, mark, color: printers_ink, luck: 0 }.body(0))
  expect bodies.map(body => (body.outline.dot, body.outline.bar)) == [(0, 0), (1, 0), (0, 1)]
}
