// The table of papers, and the camera that looks at it.
import shading { Vec2 }
import ./camera { Camera, whole_table }
import ./print/edition { Edition, Seed, sheet_count }
import ./rules/story { Story }

pub data World { edition: Edition, stories: List<Story>, camera: Camera, ticks: Int = 0 }

pub fn World.new(seed: Seed, window: Vec2) -> World {
  edition = Edition(seed)
  stories = edition.news[..sheet_count].map(headline => Story(headline))
  World { edition, stories, camera: Camera(whole_table, window) }
}

pub fn World.tick(edit self) { @ticks += 1 }

pub fn World.time(self) -> F32 { F32(@ticks) / 60 }
