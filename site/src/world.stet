// The outbreak, and the camera that looks at it.
import shading { Vec2 }
import ./camera { Camera, whole_table }
import ./life/outbreak { Outbreak }
import ./print/edition { Seed }

pub type World { pub readonly outbreak: Outbreak, pub readonly camera: Camera }

pub fn World.new(seed: Seed, window: Vec2) -> World {
  World { outbreak: Outbreak(seed), camera: Camera(whole_table, window) }
}

pub fn World.tick(edit self) { @outbreak.tick() }
