// These are the same, opposite, square to each other or nothing, which is where sums cancel.
const ways: [Vec2; _] = [vec2(0, 0), vec2(1, 0), vec2(-1, 0), vec2(0, 1)]

test "whatever its errand asks of it, a swimmer faces some way all through its glide" {
  from = Pose { at: Vec2.zero(), facing: each(ways), speed: F32(each(0, 1)) }
  to = Pose { at: each(ways), facing: each(ways), speed: F32(each(0, 1)) }
  for tick in 0..=ticks_per_beat {
    pose = Glide { from, to, start: 0 }.pose_at(F32(tick) / ticks_per_beat)
    expect 0.99 < pose.facing.length() < 1.01
  }
}
