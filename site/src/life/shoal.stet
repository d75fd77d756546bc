// The family of commas that makes up one photograph. A photograph is printed in plain dots. The
// first comma to settle in its headline infects it, and the dots then hatch a row at a time.
import shading { Vec2 }
import ../print/edition { Sheet }
import ../rules/lineage { misprint }
import ./colony { Birth, Colony }
import ./halftone { Dot, columns, dot_count }
import ./swimmer { Swimmer }

data Founder { id: Size, at: Vec2 }

// `members` has the number in the register of births of each dot that has hatched.
pub type Shoal { founder: Founder? = none, pub readonly members: List<Size> = [] }

pub fn Shoal.new() -> Shoal { Shoal {} }

pub fn Shoal.infect(edit self, comma: Swimmer) {
  @founder = @founder else Founder { id: comma.id, at: comma.at_next_beat() }
}

pub fn Shoal.share_hatched(self) -> F32 { F32(@members.size) / dot_count }

// The top row is born to the founder, in the headline. The others are born in their own places.
pub fn Shoal.hatch_row(edit self, edit colony: Colony, sheet: Sheet, time: F32) {
  claim if (old self).is_registered_in(old colony) { @is_registered_in(colony) }
  claim @remembers(old self) and colony.remembers(old colony)
  claim identical(colony.swimmers, old colony.swimmers)
  claim if old colony.is_sound() { colony.is_sound() }

  founder = @founder else return
  for index in @members.size..min(@members.size + columns, dot_count) {
    (parent, at) = if index < columns {
      (founder.id, founder.at)
    } else {
      (@members[parent_of(index)], sheet.photo().to_table(Dot(index).place(0, time)))
    }

    @members.push(colony.register(parent, Birth { at, time }))
  }
}

// The family fans out from under the headline, so a parent is higher up and nearer the middle.
fn parent_of(index: Size) -> Size {
  (column, row) = (index % columns, index / columns)
  row / 2 * columns + (column * 4 + columns / 2) / 5
}

// ## What's claimed of a shoal

// Every dot that has hatched has a birthplace and a parent.
pub spec fn Shoal.is_registered_in(self, colony: Colony) -> Bool {
  every id in @members { misprint < id < colony.births.size }
}

pub spec fn Shoal.remembers(self, earlier: Shoal) -> Bool {
  @members.size >= earlier.members.size
    and every index, id in earlier.members { @members[index] == id }
}
