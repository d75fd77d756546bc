// What the page says in words about the world.
import ./life/courtship
import ./life/outbreak { Outbreak }
import ./life/trail { Trail }
import ./world { World }

const dawn_minute = 5 * 60 + 30
const breakfast_minute = 8 * 60
const breakfast_seconds = 120

pub data BirthNotice { title: Text, details: Text }

pub data Bulletin {
  clock: Text,
  census: Text,
  headline: Text,
  notice: BirthNotice?,
  has_courtship: Bool,
  is_touring: Bool,
  can_zoom_in: Bool,
  can_zoom_out: Bool,
}

pub fn Bulletin.new(world: World) -> Bulletin {
  outbreak = world.outbreak

  // A photograph's dots aren't counted, since they hatch by the thousand and would hide the rest.
  commas = outbreak.colony.census.count(:comma)
  Bulletin {
    clock: clock_at(outbreak.time()),
    census: if commas == 1 {
      "One comma too many"
    } else {
      "{commas.with_commas()} commas too many"
    },
    headline: outbreak.desks[outbreak.latest_news].story.headline.text(),
    notice: world.trail.map(trail => BirthNotice(outbreak, trail)),
    has_courtship: courtship.newest(outbreak) is not none,
    is_touring: world.is_touring,
    can_zoom_in: world.camera.can_zoom_in(),
    can_zoom_out: world.camera.can_zoom_out(),
  }
}

// The register counts from 0, and people count from 1.
fn BirthNotice.new(outbreak: Outbreak, trail: Trail) -> BirthNotice {
  title = "{trail.mark.title} no. {(trail.ancestry[0] + 1).with_commas()}"
  parent = trail.ancestry.get(1) else return BirthNotice {
    title,
    details: "The first misprint. All the others descend from it.",
  }

  birth = outbreak.colony.births[trail.ancestry[0]]
  place = outbreak.edition.sheets[outbreak.edition.nearest_sheet(birth.at)].name()
  descent = (trail.ancestry.size - 1).with_noun("generation", "generations")
  born = "Born to no. {(parent + 1).with_commas()} at {clock_at(birth.time)} on {place}"
  BirthNotice { title, details: "{born}, {descent} from the misprint." }
}

// The clock hurries from dawn to breakfast, and then keeps ordinary time.
fn clock_at(time: F32) -> Text {
  seconds = time.floor().to_int_clamped(0, 1_000_000_000)
  minute = if seconds < breakfast_seconds {
    dawn_minute + seconds * (breakfast_minute - dawn_minute) / breakfast_seconds
  } else {
    breakfast_minute + (seconds - breakfast_seconds) / 60
  }

  hour = minute / 60 % 24
  "{(hour + 11) % 12 + 1}:{(minute % 60).zero_pad(2)} {if hour < 12 { "am" } else { "pm" }}"
}

expect clock_at(0) == "5:30 am" and clock_at(60) == "6:45 am" and clock_at(180) == "8:01 am"
expect clock_at(120 + 4 * 3600) == "12:00 pm"
