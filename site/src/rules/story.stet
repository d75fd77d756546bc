// A headline and its photograph. When the headline changes, the photograph swarms apart, takes on
// the new scene while nothing can be made out, and settles again.
import ./headline { Gap, Headline, Mark, Scene, gap_count }

// How many ticks a photograph takes to come apart, and again to settle.
pub const full_swarm = 80

pub type Unrest = Int where 0 <= it <= full_swarm

pub type Story {
  pub readonly headline: Headline,
  pub readonly pictured: Scene,
  pub readonly unrest: Unrest = 0,
}
  // Once a picture settles, it matches its headline as that's now punctuated.
  claim @unrest > 0 or @pictured == @headline.scene()

pub fn Story.new(headline: Headline) -> Story {
  claim result.headline == headline and result.unrest == 0

  Story { headline, pictured: headline.scene() }
}

pub fn Story.has_room(self, gap: Gap, mark: Mark) -> Bool {
  @headline.marks[gap] is none and mark.fits(gap)
}

// Puts a mark in a gap. Returns false if the gap is taken, or the mark doesn't belong there.
pub fn Story.punctuate(edit self, gap: Gap, mark: Mark) -> Bool {
  claim result == ((old @headline).marks[gap] is none and mark.fits(gap))
  claim @headline.has_words_of(old @headline)
  claim @pictured == old @pictured
  claim if result { @headline.marks[gap] == some(mark) } else { identical(self, old self) }
  claim every other in 0..gap_count {
    other == gap or @headline.marks[other] == (old @headline).marks[other]
  }

  if not @has_room(gap, mark) { return false }
  @unrest = max(@unrest, 1)
  @headline.marks[gap] = mark
  true
}

pub fn Story.vacate(edit self, gap: Gap) {
  claim @headline.marks[gap] is none
  claim @pictured == old @pictured
  claim @headline.has_words_of(old @headline)
  claim every other in 0..gap_count {
    other == gap or @headline.marks[other] == (old @headline).marks[other]
  }

  @unrest = max(@unrest, 1)
  @headline.marks[gap] = none
}

pub fn Story.reprint(edit self, headline: Headline) {
  claim @headline == headline
  claim @pictured == old @pictured

  @unrest = max(@unrest, 1)
  @headline = headline
}

pub fn Story.tick(edit self) {
  // A picture that's left alone always settles, and then stays settled.
  claim @ticks_to_settle() == max(old @ticks_to_settle() - 1, 0)
  claim @headline == old @headline

  // Nobody sees one scene turn into another, since that waits for the height of the swarm.
  claim @pictured == old @pictured or @unrest == full_swarm

  if @unrest == 0 { return }
  scene = @headline.scene()
  if @pictured == scene {
    @unrest -= 1
  } else if @unrest < full_swarm {
    @unrest += 1
  } else {
    @pictured = scene
  }
}

// How far apart the picture is, from 0 to 1.
pub fn Story.swarm(self) -> F32 { F32(@unrest) / full_swarm }

// The same, a tick from now.
pub fn Story.swarm_ahead(self) -> F32 {
  var next = copy self
  next.tick()
  next.swarm()
}

pub spec fn Story.ticks_to_settle(self) -> Int {
  claim 0 <= result <= 2 * full_swarm
  claim (result == 0) == (@unrest == 0)

  if @pictured == @headline.scene() { @unrest } else { 2 * full_swarm + 1 - @unrest }
}
