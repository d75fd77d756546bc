import ../print/edition { page_three }
import ./morning { outbreak_after }

test "a touch on any swimmer, or on a photograph, finds a trail from there to the misprint" {
  outbreak = outbreak_after(28)
  in_photo = outbreak.edition.sheets[page_three].photo().to_table(photo_size * 0.9)
  expect subject_at(outbreak, in_photo, 0.1) is some(:dot(edition.page_three, _))

  grown =
    outbreak.colony.swimmers.filter(swimmer => swimmer.is_alive() and swimmer.glide.from.radius > 0)
  expect grown.size > 100
  for touch in grown.map(swimmer => swimmer.glide.pose_at(outbreak.time()).at) + [in_photo] {
    points = Trail(outbreak, subject_at(outbreak, touch, 0.1) else panic("nothing was there"))
      .points(outbreak)
    expect (points[0] - touch).length() < 2.5 and points.last() == outbreak.edition.misprint()
  }
}

test "at dawn there's nothing to touch but the misprint" {
  outbreak = Outbreak(1)
  expect subject_at(outbreak, outbreak.edition.misprint(), 1) == Subject.swimmer(0)
  expect subject_at(
    outbreak,
    outbreak.edition.sheets[page_three].photo().to_table(photo_size / 2),
    1,
  ) is none
}
