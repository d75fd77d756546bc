import ../print/edition { Edition }
import ../rules/words { Person, Verb }

test "all of a pin is within its radius" {
  for turn in 0..72 {
    expect figure.distance(pushpin(), shapes.toward(F32(turn * 5)) * holding.pin_radius) > 0
  }
}

test "the spares' slips cover none of a headline" {
  sheet = Edition(1).sheets[each(0, 1, 2)]
  headline = Headline {
    person: each(Person.all),
    verb: each(Verb.all),
    pair: :king_penguin,
    holder: :balloon,
  }

  letters = display.headline_letters(sheet.layout, headline)
  for slip in slips(sheet, headline) {
    for step in 0..=10 {
      middle = sheet.placement.from_table(slip.a.mix(slip.b, F32(step) / 10))
      expect display.distance_to(letters, middle) > slip.radii.x
    }
  }
}
