import ./field_guide { fits, of_person, of_pose }

test "a portrait shows who it is and what they're doing, and could be nobody else" {
  (person, verb) = (each(Person.all), each(Verb.all))
  drawn = portrait(person, verb)
  expect Person.all.filter(one => fits(drawn, of_person(one))) == [person]
  expect Verb.all.filter(one => fits(drawn, of_pose(one))) == [verb]
}
