import ./field_guide { fits, of_empty, of_full, of_noun, of_pair, spot }

test "no two things look the same" {
  var things = Noun.all.map(noun => Thing.noun(noun)) + Pair.all.map(pair => Thing.pair(pair))
  for holder in Holder.all {
    things.append([:holder(holder), :held_noun(:shark, holder), :held_pair(:tiger_shark, holder)])
  }

  figures = things.map(thing => figure_of(thing))
  for index, drawn in figures {
    expect not drawn.is_empty() and not figures[..index].has(drawn)
  }
}

// All that the field guide says this could be.
fn identify(drawn: Figure) -> List<Thing> {
  Noun.all.filter(noun => fits(drawn, of_noun(noun))).map(noun => Thing.noun(noun))
    + Pair.all.filter(pair => fits(drawn, of_pair(pair))).map(pair => Thing.pair(pair))
    + Holder.all.filter(holder => fits(drawn, of_empty(holder))).map(holder => Thing.holder(holder))
}

fn unheld() -> List<Thing> {
  Noun.all.map(noun => Thing.noun(noun))
    + Pair.all.map(pair => Thing.pair(pair))
    + Holder.all.map(holder => Thing.holder(holder))
}

test "each word and each pair is drawn as itself, and could be nothing else" {
  thing = each(unheld())
  expect identify(figure_of(thing)) == [thing]
}

fn expect_holding(drawn: Figure, holder: Holder, contents: Thing) {
  expect Holder.all.filter(one => fits(drawn, of_full(one))) == [holder]
  found = spot(drawn, figure_of(contents)) else panic("the contents can't be seen")
  share = figure.bounds(found).size() / figure.bounds(drawn).size()
  expect share.max_abs_component() > 0.5
}

test "each holder shows whatever is named before it, large and in plain view" {
  set_time_limit(120s)
  holder = each(Holder.all)
  for noun in Noun.all {
    expect_holding(figure_of(:held_noun(noun, holder)), holder, :noun(noun))
  }

  for pair in Pair.all {
    expect_holding(figure_of(:held_pair(pair, holder)), holder, :pair(pair))
  }
}
