test "no two things look the same" {
  var things = Noun.all.map(noun => Thing.noun(noun)) + Pair.all.map(pair => Thing.pair(pair))
  for holder in Holder.all {
    things.append([:holder(holder), :held_noun(:shark, holder), :held_pair(:tiger_shark, holder)])
  }

  figures = things.map(thing => figure_of(thing))
  for index, drawn in figures {
    expect not drawn.is_empty() and not figures[..index].has(drawn)
  }
}
