import ./headline { tiger_shark_tank }

test "a comma that arrives while the picture is settling sends it back into the swarm" {
  var story = Story(tiger_shark_tank)
  expect story.punctuate(0, :comma)
  for _ in 0..120 { story.tick() }
  expect story.unrest == 40
  expect story.pictured.caption() == "The mayor now owns a tiger and a shark tank."

  expect story.punctuate(1, :comma)
  for _ in 0..121 { story.tick() }
  expect story.unrest == 0
  expect story.pictured.caption() == "The mayor now owns a tiger and a shark and a tank."
}

test "a gap takes one mark, and only one that belongs there" {
  var story = Story(tiger_shark_tank)
  expect not story.punctuate(2, :comma) and not story.punctuate(0, :exclamation)
  expect story.punctuate(0, :semicolon) and not story.punctuate(0, :comma)
  expect story.punctuate(2, :exclamation)
}
