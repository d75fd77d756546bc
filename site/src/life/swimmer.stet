// A mark that's loose on the table. Once a second, on its own beat, it decides where it will be a
// second later. The GPU draws the glide in between, and the CPU can work out the same curve.
import shading { Vec2, direction, mix, saturate, sin, vec2 }
import ../rules/headline { Gap, Mark }
import ./gutters { Course }
import ./outline { Outline }

pub const ticks_per_beat = 60

// `radius` is that of the head, and `wag` is how hard the tail beats.
pub data Pose { at: Vec2, facing: Vec2, speed: F32 = 0, radius: F32 = 0, wag: F32 = 1 }

pub data Glide { from: Pose, to: Pose, start: F32 }

// A gap in one sheet's headline.
pub data Berth { sheet: Size, gap: Gap }

// A swimmer that's `straying` is about to look for a gutter, and one that's `applying` is on its
// way to a headline. A `spare` waits beside a held headline, or is on its way to.
pub type Errand =
  | misprinted
  | straying
  | cruising(Course)
  | nesting(nook: Vec2)
  | courting(stop: Size)
  | growing_up(stop: Vec2)
  | drinking(ring: Vec2)
  | carried
  | applying(Berth)
  | lodged(Berth)
  | spare(sheet: Size)
  | drying
  | gone

// `id` is its number in the register of births. `beats` counts how long it has been at the place
// of its errand, and `luck` is two random numbers that give it a size, a pace and a lane.
// `stain` is how much coffee it has in it, from 0 to 1.
pub data Swimmer {
  id: Size,
  mark: Mark,
  sheet: Size,
  luck: Vec2,
  glide: Glide,
  errand: Errand = :straying,
  beats: Int = 0,
  stain: F32 = 0,
}

// About how far a point is from the body, and not from the middle of its head.
pub fn Pose.rough_distance(self, point: Vec2) -> F32 { (point - @at).length() - @radius * 2 }

pub fn Glide.still(pose: Pose, time: F32) -> Glide { Glide { from: pose, to: pose, start: time } }

// A cubic curve, which leaves and arrives at the poses' own speeds so that glides join smoothly.
// Halfway through a turn on the spot the two facings cancel, and it stands upright.
pub fn Glide.pose_at(self, time: F32) -> Pose {
  t = saturate(time - @start)
  (leaving, arriving, span) =
    (@from.facing * @from.speed, @to.facing * @to.speed, @to.at - @from.at)
  (square, cube) = (span * 3 - leaving * 2 - arriving, leaving + arriving - span * 2)
  velocity = leaving + (square * 2 + cube * (3 * t)) * t
  Pose {
    at: @from.at + (leaving + (square + cube * t) * t) * t,
    facing: (velocity + @from.facing.mix(@to.facing, t)).normalize() else vec2(0, -1),
    speed: velocity.length(),
    radius: mix(@from.radius, @to.radius, t),
    wag: mix(@from.wag, @to.wag, t),
  }
}

pub fn Swimmer.pose_at(self, time: F32) -> Pose { @glide.pose_at(time) }

pub fn Swimmer.at(self, time: F32) -> Vec2 { @pose_at(time).at }

// Where its glide ends. During its own beat, that's where it is until its errand sends it on.
pub fn Swimmer.at_next_beat(self) -> Vec2 { @glide.to.at }

// How far a point is outside its ink. That's none if it has yet to grow any, or has dried up.
pub fn Swimmer.distance(self, point: Vec2, time: F32) -> F32? {
  pose = @pose_at(time)
  if pose.radius <= 0 { return none }

  offset = (point - pose.at) / pose.radius
  upright = vec2(offset.dot(pose.facing.perpendicular()), -offset.dot(pose.facing))
  Outline.swimming(@mark, pose.wag, @luck.x, time).distance(upright) * pose.radius
}

pub spec fn Swimmer.sits_in(self, berth: Berth, mark: Mark) -> Bool {
  @mark == mark and @errand is :lodged(own) and own == berth
}

pub spec fn Swimmer.dances_around(self, sheet: Size, stop: Size) -> Bool {
  @sheet == sheet and @errand is :courting(own) and own == stop and @beats > 0
}

pub fn Swimmer.is_spare_of(self, sheet: Size, mark: Mark) -> Bool {
  @mark == mark and @errand is :spare(own) and own == sheet
}

// How far it swims in a beat.
pub fn Swimmer.pace(self) -> F32 { 4 + @luck.y * 1.2 + @stain * 3 }

// The first to be born have the most ink to feed on, and a few of the rest are giants.
pub fn Swimmer.grown_radius(self) -> F32 {
  0.19 + @luck.y * 0.07 + (if @id < 40 or @luck.y > 0.985 { 0.16 } else { 0 })
}

pub fn Swimmer.begin(edit self, errand: Errand) { (@errand, @beats) = (errand, 0) }

// Starts a new glide. Unless its errand says otherwise, it rests where it is and grows a little.
pub fn Swimmer.wake(edit self, time: F32) {
  @stain = max(@stain - 0.012, 0)
  pose = @glide.to
  radius = mix(pose.radius, @grown_radius(), 0.45)
  @glide = Glide { from: pose, to: Pose { ..pose, speed: 0, radius, wag: 1 }, start: time }
}

// Swims a beat's way toward a goal, weaving a little. Returns true if it was already there.
pub fn Swimmer.reach(edit self, goal: Vec2, pace: F32) -> Bool {
  offset = goal - @at_next_beat()
  if offset.length() < 0.01 { return true }

  beats_left = (offset.length() / pace).ceil()
  if beats_left <= 1 {
    @swim_to(goal, offset.normalize_or_zero(), 0)
  } else {
    step = offset.rotate(direction(sin(@glide.start * 1.9 + @luck.x * 40) * 0.35)) / beats_left
    @swim_to(@at_next_beat() + step, offset.normalize_or_zero(), step.length())
  }

  false
}

pub fn Swimmer.swim_to(edit self, at: Vec2, facing: Vec2, speed: F32) {
  @glide.to = Pose { ..@glide.to, at, facing, speed }
}

// It's there at once, without swimming, and at its own size.
pub fn Swimmer.put_at(edit self, at: Vec2, time: F32) {
  @glide = Glide.still(Pose { at, facing: vec2(0, -1), radius: @grown_radius() }, time)
}

// Passes itself off as printed type.
pub fn Swimmer.stand(edit self, up: Vec2, radius: F32) {
  @glide.to = Pose { ..@glide.to, facing: up, radius, wag: 0.14 }
}

test "a glide starts and ends at its poses, and a swimmer stops exactly on its goal" {
  pose = Pose { at: Vec2.zero(), facing: direction(0) }
  var swimmer = Swimmer {
    id: 0,
    mark: :comma,
    sheet: 0,
    luck: Vec2.zero(),
    glide: Glide.still(pose, 0),
  }

  goal = vec2(6, 8)
  for beat in 0..3 {
    before = swimmer.at_next_beat()
    swimmer.wake(F32(beat))
    expect not swimmer.reach(goal, 4)
    expect swimmer.at(F32(beat)) == before
    expect (swimmer.at(F32(beat + 1)) - swimmer.at_next_beat()).length() < 0.001
  }

  expect swimmer.reach(goal, 4) and swimmer.at_next_beat() == goal
}
