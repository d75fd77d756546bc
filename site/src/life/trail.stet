// The way from a mark that was touched back to the misprint. It leads to where the mark was born,
// then to where its parent was born, and so on.
import shading { Vec2 }
import ../geometry { box_distance }
import ../print/layout { photo_size }
import ../rules/headline { Mark }
import ../rules/lineage { misprint }
import ./halftone { Dot }
import ./outbreak { Outbreak }

// No part of a photograph's comma is farther than this from its head, or from the photograph.
const dot_reach: F32 = 1.5

pub const pieces_per_leg = 10

pub type Subject = swimmer(slot: Size) | dot(sheet: Size, index: Size)

// `ancestry` begins with the subject's own number. `lit_at` is the time of the touch.
pub data Trail { subject: Subject, mark: Mark, ancestry: List<Size>, lit_at: F32 }

pub fn Trail.new(outbreak: Outbreak, subject: Subject) -> Trail {
  claim result.subject == subject and result.is_true_of(outbreak)

  (id, mark) = match subject {
    :swimmer(slot) => (outbreak.colony.swimmers[slot].id, outbreak.colony.swimmers[slot].mark)
    :dot(sheet, index) => (outbreak.desks[sheet].shoal.members[index], Mark.comma)
  }

  Trail { subject, mark, ancestry: outbreak.colony.lineage.trail(id), lit_at: outbreak.time() }
}

// A swimmer can dry up, and its slot then goes to another.
pub fn Trail.is_cold(self, outbreak: Outbreak) -> Bool {
  :swimmer(slot) = @subject else return false
  swimmer = outbreak.colony.swimmers[slot]
  swimmer.errand is :gone or swimmer.id != @ancestry[0]
}

pub fn Trail.points(self, outbreak: Outbreak) -> List<Vec2> {
  // It runs from the mark through each ancestor's birthplace in turn, and through nowhere else.
  claim result.size == @ancestry.size + 1
  claim identical(result[0], place_of(outbreak, @subject))
  claim every step in 0..@ancestry.size {
    identical(result[step + 1], outbreak.colony.births[@ancestry[step]].at)
  }

  [place_of(outbreak, @subject)] + @ancestry.map(id => outbreak.colony.births[id].at)
}

// The line that's drawn through a trail's points. Each leg bows to one side, and the next to the
// other.
pub fn curve_through(points: [Vec2]) -> List<Vec2> {
  bends = List.filled_by((points.size - 1) * pieces_per_leg, k => {
    (leg, along) = (k / pieces_per_leg, F32(k % pieces_per_leg) / pieces_per_leg)
    span = points[leg + 1] - points[leg]
    points[leg] + span * along + span.perpendicular() * (along * (1 - along) * (F32(leg % 2) - 0.5))
  })

  bends + [points[points.size - 1]]
}

fn place_of(outbreak: Outbreak, subject: Subject) -> Vec2 {
  match subject {
    :swimmer(slot) => outbreak.colony.swimmers[slot].at(outbreak.time())
    :dot(sheet, index) => {
      at = Dot(index).place(outbreak.desks[sheet].story.swarm(), outbreak.time())
      outbreak.edition.sheets[sheet].photo().to_table(at)
    }
  }
}

// The mark under a finger, which may miss by as much as `slack`. A swimmer comes before the
// dots that it swims over.
pub fn subject_at(outbreak: Outbreak, point: Vec2, slack: F32) -> Subject? {
  swimmer_at(outbreak, point, slack) else dot_at(outbreak, point, slack)
}

pub fn swimmer_at(outbreak: Outbreak, point: Vec2, slack: F32) -> Subject? {
  slot = try outbreak.colony.nearest(point, swimmer => swimmer.distance(point, outbreak.time()))
  distance = try outbreak.colony.swimmers[slot].distance(point, outbreak.time())
  if distance < slack { :swimmer(slot) } else { none }
}

fn dot_at(outbreak: Outbreak, point: Vec2, slack: F32) -> Subject? {
  sheet = outbreak.edition.nearest_sheet(point)
  in_photo = outbreak.edition.sheets[sheet].photo().from_table(point)
  if box_distance(in_photo - photo_size / 2, photo_size / 2) > slack + dot_reach { return none }

  var nearest: Subject? = none, least = slack + dot_reach
  for index in 0..outbreak.desks[sheet].shoal.members.size {
    distance = (place_of(outbreak, :dot(sheet, index)) - point).length()
    if distance < least { (nearest, least) = (Subject.dot(sheet, index), distance) }
  }

  nearest
}

// ## What it means for a trail to be true

// It begins with its subject's own number, goes from child to parent, and ends at the misprint.
pub spec fn Trail.is_true_of(self, outbreak: Outbreak) -> Bool {
  @ancestry.size >= 1
    and identity_of(outbreak, @subject) == some((@ancestry[0], @mark))
    and @ancestry[@ancestry.size - 1] == misprint
    and every step in 1..@ancestry.size {
      outbreak.colony.lineage.parents.get(@ancestry[step - 1]) == some(@ancestry[step])
    }
}

spec fn identity_of(outbreak: Outbreak, subject: Subject) -> (Size, Mark)? {
  match subject {
    :swimmer(slot) => outbreak.colony.swimmers.get(slot).map(swimmer => (swimmer.id, swimmer.mark))
    :dot(sheet, index) => (try (try outbreak.desks.get(sheet)).shoal.members.get(index), Mark.comma)
  }
}
