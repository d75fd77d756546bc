// The register of births. A mark is known by its place in it, and number 0 is the first misprint.
// Nothing is ever struck out, so a trail still leads home after an ancestor has dried up.

pub const misprint = 0

// `parents[0]` is only there to keep the numbers in line, since the misprint has no parent.
pub type Lineage { pub readonly parents: List<Size> }
  claim @parents.size >= 1
  // Every other mark has a parent, which was born before it.
  claim every child in 1..@parents.size { @parents[child] < child }

pub fn Lineage.new() -> Lineage { Lineage { parents: [misprint] } }

// Records a birth, and returns the child's number.
pub fn Lineage.register(edit self, parent: Size) -> Size {
  require parent < @parents.size
  claim result == old @parents.size
  claim @parents == old @parents + [parent]

  @parents.push(parent)
  @parents.size - 1
}

// The mark, its parent, that one's parent, and so on back to the misprint.
pub fn Lineage.trail(self, mark: Size) -> List<Size> {
  require mark < @parents.size
  claim terminates
  claim result.size >= 1 and result[0] == mark and result[result.size - 1] == misprint
  claim every step in 1..result.size { result[step] == @parents[result[step - 1]] }

  // No mark is its own ancestor.
  claim every step in 1..result.size { result[step] < mark }

  var trail: List<Size> = [mark], ancestor = mark
  while ancestor != misprint {
    invariant trail.size >= 1 and trail[trail.size - 1] == ancestor

    ancestor = @parents[ancestor]
    trail.push(ancestor)
  }

  trail
}
