fn punctuated(first: Mark?, second: Mark?, last: Mark? = none) -> Headline {
  Headline { ..tiger_shark_tank, marks: [first, second, last] }
}

test "each comma changes what the mayor owns" {
  expect punctuated(none, none).scene().caption() == "The mayor now owns a tiger shark tank."
  expect punctuated(:comma, none).scene().caption()
    == "The mayor now owns a tiger and a shark tank."
  expect punctuated(none, :comma).scene().caption()
    == "The mayor now owns a tiger shark and a tank."
  expect punctuated(:comma, :comma).scene().caption()
    == "The mayor now owns a tiger and a shark and a tank."
}

test "a semicolon starts other news, and an exclamation mark makes a sensation" {
  headline = punctuated(:semicolon, :comma, :exclamation)
  expect headline.text() == "MAYOR BUYS TIGER; SHARK, TANK!"
  expect headline.scene().caption()
    == "The mayor now owns a tiger. Elsewhere: a shark and a tank. The town is agog."
}

test "each pair is made of the two nouns in its name" {
  for pair in Pair.all { expect pair.name == "{pair.first.name}_{pair.second.name}" }
}
