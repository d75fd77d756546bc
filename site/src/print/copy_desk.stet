// Writes the small print. It never uses a comma.
import random { Rng }

const crossheads: [Str; _] = [
  "LATE NEWS", "THE WEATHER", "LETTERS", "IN COURT", "MARKETS", "SHIPPING", "SOCIETY",
  "LOST AND FOUND", "THE GARDEN", "FROM ABROAD", "AT THE ZOO", "TOWN HALL",
]

const sources: [Str; _] = [
  "A proofreader", "The night editor", "Our own reporter", "A retired printer", "The vicar",
  "One witness", "The council", "A lady in a hat", "The harbor master", "A zookeeper",
  "The milkman", "An elderly poet", "The coroner", "A small boy",
]

const deeds: [Str; _] = [
  "denies everything", "was seen to pause", "blames the damp", "has asked for a net",
  "heard a faint wriggling", "is lying down", "fears a long sentence", "lost count at dawn",
  "found one in the jam", "was cut off in mid clause", "saw nothing odd", "has been made a list",
  "urges calm", "prefers the dash", "paused for breath", "has written to Oxford",
]

const remarks: [Str; _] = [
  "Fog is expected.", "Nobody was hurt.", "Ink is up again.", "More soon.", "The search goes on.",
  "Tea was served.", "Do not feed them.", "Eggs are steady.", "The tide is out.", "All is well.",
  "Brackets have been sent for.", "Keep your words close.", "Let us eat Grandma.",
  "The panda eats shoots and leaves.", "Slow children are at play.",
]

pub fn headings(edit rng: Rng, count: Size) -> List<Text> {
  rng.sample(crossheads, count).map(heading => "{heading}")
}

pub fn sentence(edit rng: Rng) -> Text {
  if rng.chance(0.3) { return pick(edit rng, remarks) }
  source = pick(edit rng, sources)
  "{source} {pick(edit rng, deeds)}."
}

// Each paper on the table gets a different name.
pub fn mastheads(edit rng: Rng, count: Size) -> List<Text> {
  kinds = rng.sample(["Morning", "Daily", "Early", "Weekly", "Plain", "Northern", "Royal"], count)
  names =
    rng.sample(["Clause", "Pause", "Herald", "Bugle", "Stop", "Quill", "Proof", "Colon"], count)
  List.filled_by(count, k => "The {kinds[k]} {names[k]}")
}

fn pick(edit rng: Rng, choices: [Str]) -> Text { choices[rng.below(choices.size)] }
