// The outbreak, and the viewer's part in it: where they look and what they do.
import shading { Vec2 }
import ./camera { Camera, Shot, Viewport, whole_table }
import ./life/cup { saucer }
import ./life/ferry
import ./life/holding { Reading }
import ./life/order {
  changes_only_page_three, has_its_suitors, holds_what_changed, is_carried, is_in_order,
  keeps_holds, reads_as_nearly_as_it_can, reads_what_settled,
}
import ./life/outbreak { Outbreak }
import ./life/putting_back
import ./life/trail { Subject, Trail, curve_through, subject_at }
import ./print/edition { Seed, page_three }
import ./rules/headline { Headline, Mark }
import ./rules/scrapbook
import ./tour

const fingertip_pixels: F32 = 20

// What the viewer asks for. Places are in the window's CSS pixels.
pub type Command =
  | press(at: Vec2)
  | drag(at: Vec2, shift: Vec2)
  | release(is_tap: Bool)
  | lift_or_set_down
  | pan(at: Vec2, shift: Vec2, scale: F32)
  | zoom(scale: F32)
  | show_table
  | show_latest_news
  | show_courtship
  | show_trail
  | put_out_trail
  | move_cup
  | toggle_tour
  | put_back(Headline)

// The rest are aimed at what's on the screen, or only change the view.
pub fn Command.works_unseen(self) -> Bool { self is :put_back(_) }

// The kinds of mark that a clipping had to be put back without.
pub data Shortfall { marks: List<Mark> }

// `ease` grows from nothing, so that the camera sets off gently.
data Flight { shot: Shot, ease: F32 = 0 }

// What the pointer has hold of. It's only `touching` a mark until it moves, and a pin can't be
// moved.
pub type Grip =
  | nothing
  | touching(Trail)
  | swimmer(slot: Size, is_from_headline: Bool)
  | cup
  | pin(sheet: Size)

// Which swimmers the viewer has moved between their beats, when the painter wouldn't look for it.
pub type Moved = nobody | one(slot: Size) | several

fn Moved.include(edit self, slot: Size) {
  self = if self is :nobody or self == :one(slot) { :one(slot) } else { :several }
}

pub type World {
  pub readonly outbreak: Outbreak,
  pub readonly camera: Camera,
  pub readonly is_touring: Bool = true,
  pub readonly trail: Trail? = none,
  pub readonly grip: Grip = :nothing,
  moved: Moved = :nobody,
  shortfalls: List<Shortfall> = [],
  pointer: Vec2 = Vec2.zero(),
  flight: Flight? = none,
  viewport: Viewport,
  opening: Camera,
}
  // Whatever the viewer does, a headline's marks are just the swimmers that sit in it.
  claim is_in_order(@outbreak)
  // Whatever the viewer does, no stop is left courting nobody.
  claim has_its_suitors(@outbreak)
  // For as long as a trail is lit, it's the family of the mark that it starts from.
  claim if @trail is some(lit) { lit.is_true_of(@outbreak) }
  // No mark is in the air but the one that the viewer holds.
  claim every slot: Size {
    is_carried(@outbreak, slot) == (@grip is :swimmer(held, _) and held == slot)
  }

pub fn World.new(seed: Seed, window: Vec2) -> World {
  (outbreak, viewport) = (Outbreak(seed), Viewport(window))
  opening = tour.opening(outbreak, viewport)
  World { outbreak, camera: opening, viewport, opening }
}

pub fn World.resize(edit self, viewport: Viewport) {
  @viewport = viewport

  // A mark that the keys hold has to stay in the middle.
  @pointer *= viewport.size / @camera.window

  // Until the viewer or the tour has moved it, the camera keeps to the opening view.
  has_moved = @camera != @opening
  @opening = tour.opening(@outbreak, viewport)
  @camera = if has_moved { Camera { ..@camera, window: viewport.size } } else { @opening }
}

pub fn World.tick(edit self) {
  // A held headline changes only by the viewer's hand, and only the viewer begins a hold.
  claim @outbreak.ticks == old @outbreak.ticks + 1 and keeps_holds(@outbreak, old @outbreak)
  claim reads_what_settled(@outbreak, old @outbreak)

  @outbreak.tick()
  if @trail is some(lit) and lit.is_cold(@outbreak) { @trail = none }
  if @is_touring and tour.cut(@outbreak) is some(shot) { @flight = Flight { shot } }
  if @is_carrying() {
    @camera = @camera.nudged_by(@pointer)
    @carry()
  }

  if edit @flight is some(flight) {
    top_speed: F32 = if @is_touring { 0.022 } else { 0.14 }
    flight.ease += (top_speed - flight.ease) * top_speed
    @camera = @camera.toward(Camera(flight.shot, @camera.window), flight.ease)
  }
}

// The readings that the viewer has made since this was last called.
pub fn World.take_readings(edit self) -> List<Reading> { replace(edit @outbreak.readings, []) }

// The same, for the clippings that have gone back short of a mark.
pub fn World.take_shortfalls(edit self) -> List<Shortfall> { replace(edit @shortfalls, []) }

// Who has been moved since this was last called.
pub fn World.take_moved(edit self) -> Moved { replace(edit @moved, :nobody) }

pub fn World.obey(edit self, command: Command) {
  claim holds_what_changed(@outbreak, old @outbreak)
  claim if command is :put_back(wanted) {
    changes_only_page_three(@outbreak, old @outbreak)
      and reads_as_nearly_as_it_can(@outbreak, wanted)
  }

  match command {
    :press(at) => @press(at)
    :drag(at, shift) => @drag(at, shift)
    :release(is_tap) => @release(is_tap)
    :lift_or_set_down => @lift_or_set_down()
    :pan(at, shift, scale) => {
      @take_the_wheel()
      @camera = @camera.dragged(at, shift, scale)
    }
    :zoom(scale) => @fly_to(@camera.dragged(@camera.window / 2, Vec2.zero(), scale).shot())
    :show_table => @fly_to(whole_table)
    :show_latest_news => @fly_to(tour.story_shot(@outbreak.edition.sheets[@outbreak.latest_news]))
    :show_courtship => if tour.courtship_shot(@outbreak) is some(shot) { @fly_to(shot) }
    :show_trail => @show_trail()
    :put_out_trail => @trail = none
    :move_cup => @move_cup()
    :toggle_tour => if @is_touring {
      @take_the_wheel()
    } else {
      (@is_touring, @flight) = (true, Flight { shot: whole_table })
    }
    :put_back(wanted) => @put_back(wanted)
  }
}

fn World.press(edit self, at: Vec2) {
  point = @camera.to_table(at)
  slack = min(fingertip_pixels / @camera.zoom, 2.5)

  // Setting down what the keys hold may bring a pin, which this press wasn't meant for.
  pin = holding.pin_at(@outbreak, point, slack)
  @release(false)
  @take_the_wheel()
  @pointer = at
  if @outbreak.cup.covers(point) {
    @grip = :cup
    @outbreak.is_cup_the_viewers = true
  } else if pin is some(sheet) {
    @grip = :pin(sheet)
  } else if subject_at(@outbreak, point, slack) is some(subject) {
    @grip = :touching(touch(edit @outbreak, subject))
  }
}

fn touch(edit outbreak: Outbreak, subject: Subject) -> Trail {
  if subject is :swimmer(slot) { ferry.moisten(edit outbreak, slot) }
  Trail(outbreak, subject)
}

fn World.drag(edit self, at: Vec2, shift: Vec2) {
  @pointer = at
  if @grip is :touching(touched)
      and touched.subject is :swimmer(slot)
      and not touched.is_cold(@outbreak) {
    @lift(slot)
  }

  if @is_carrying() { @carry() } else { @camera = @camera.dragged(at, shift, 1) }
}

// Keys can't aim as a pointer can, so they take whichever swimmer in sight is nearest the middle.
// It's held there while the view moves.
fn World.lift_or_set_down(edit self) {
  claim holds_what_changed(@outbreak, old @outbreak)

  was_carrying = @is_carrying()
  @carry()
  @release(false)
  if was_carrying { return }

  slot = @outbreak.colony.nearest(@camera.center, swimmer => {
    if swimmer.errand is :gone { return none }
    if not @camera.sees(swimmer.at(@outbreak.time())) { return none }
    swimmer.distance(@camera.center, @outbreak.time())
  }) else return

  @take_the_wheel()
  @pointer = @camera.window / 2
  @lift(slot)
}

fn World.lift(edit self, slot: Size) {
  proved require @grip is not :swimmer(_, _)
  proved require @outbreak.colony.swimmers.get(slot) is some(one) and one.errand is not :gone
  claim holds_what_changed(@outbreak, old @outbreak)
  claim @grip is :swimmer(held, _) and held == slot

  is_from_headline = @outbreak.colony.swimmers[slot].errand is :lodged(_)
  ferry.lift(edit @outbreak, slot)
  @moved.include(slot)
  (@grip, @trail) = (:swimmer(slot, is_from_headline), Trail(@outbreak, :swimmer(slot)))
}

fn World.is_carrying(self) -> Bool { @grip is :swimmer(_, _) | :cup }

fn World.carry(edit self) {
  if @grip is :cup { @outbreak.cup.hold_over(@camera.to_table(@pointer)) }
  if @grip is :swimmer(slot, _) {
    ferry.carry(edit @outbreak, slot, @camera.to_table(@pointer))
    @moved.include(slot)
  }
}

fn World.release(edit self, is_tap: Bool) {
  claim holds_what_changed(@outbreak, old @outbreak) and @grip is :nothing
  claim if old @grip is not :swimmer(_, _) and not is_tap {
    identical(@outbreak.desks, old @outbreak.desks)
  }

  match replace(edit @grip, :nothing) {
    :nothing => if is_tap { @trail = none }
    :touching(touched) => if is_tap { @light(touched) }
    :cup => @outbreak.cup.let_go()
    :pin(sheet) => if is_tap { holding.unpin(edit @outbreak, sheet) }
    :swimmer(slot, is_from_headline) => {
      // The lights come up again, to show the picture changing.
      if ferry.set_down(edit @outbreak, slot) or is_from_headline { @trail = none }
      @moved.include(slot)
    }
  }
}

fn World.light(edit self, touched: Trail) {
  @trail = if touched.is_cold(@outbreak) { none } else { touch(edit @outbreak, touched.subject) }
}

fn World.show_trail(edit self) {
  lit = @trail else return
  whole = Shot.around(curve_through(lit.points(@outbreak)))
  @fly_to(@camera.centered_on(whole, @viewport.trail_clearing).shot())
}

// Brings the cup to the middle of the view. If the viewer has left it in sight, it goes home.
fn World.move_cup(edit self) {
  was_the_viewers = replace(edit @outbreak.is_cup_the_viewers, true)
  if was_the_viewers and @camera.sees(@outbreak.cup.at) and not @outbreak.cup.stands_at(saucer) {
    @outbreak.cup.move_to(saucer)
    return
  }

  @outbreak.cup.move_to(@camera.center)
  @fly_to(Shot { center: @camera.center, size: @camera.shot().size.max(tour.ring_view) })
}

// The keys may be carrying a mark. It stays in hand, since it could fall into another headline.
fn World.put_back(edit self, wanted: Headline) {
  // In the opening view, neither the help nor a notice covers the story.
  @fly_to(@opening.shot())
  if putting_back.put_back(edit @outbreak, wanted) {
    @moved = :several
    if @grip is not :swimmer(_, _) { @trail = none }
  }

  marks = scrapbook.missing_marks(wanted, @outbreak.desks[page_three].story.headline)
  if not marks.is_empty() { @shortfalls.push(Shortfall { marks }) }
}

fn World.take_the_wheel(edit self) { (@is_touring, @flight) = (false, none) }

fn World.fly_to(edit self, shot: Shot) { (@is_touring, @flight) = (false, Flight { shot }) }
