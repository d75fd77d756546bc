// Helpers for the tests of life on the table.
import ./outbreak { Outbreak }

pub fn run(edit outbreak: Outbreak, seconds: Int) {
  for _ in 0..seconds * 60 { outbreak.tick() }
}

pub fn outbreak_after(seconds: Int) -> Outbreak {
  var outbreak = Outbreak(1)
  run(edit outbreak, seconds)
  outbreak
}
