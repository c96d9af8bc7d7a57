// The three stages of a rally. Everything about them follows from the rally's number.
import random
import ./code { Code }
import ./feature { Feature, all_features }
import ./navigator { least_notice }
import ./road { Road }
import ./route

pub type RallyNumber = Int where 1 <= it <= 9999, "Choose a number from 1 to 9999."

// The driver can see `sight` meters through the fog.
pub table Leg | title: Str | weather: Str           | sight: Int {
  dawn        | "Stage 1"  | "Dawn mist"            | 48
  dusk        | "Stage 2"  | "Thick fog at dusk"    | 42
  night       | "Stage 3"  | "Pea soup at midnight" | 36
}

pub data Stage { leg: Leg, name: Text, road: Road }

pub fn Stage.new(number: RallyNumber, leg: Leg) -> Stage {
  var rng = random.stream(number, 1 + Int(leg))
  road = route.with_features(edit rng, features_of(leg))
  Stage { leg, name: name_of(number, leg), road }
}

pub fn code_of(number: RallyNumber) -> Code {
  var rng = random.stream(number, 0)
  Code(edit rng)
}

// Every stage has every kind of bend. The hazards join in once those have had time to sink in.
fn features_of(leg: Leg) -> List<Feature> {
  bends = all_features.filter(feature => feature is :bend(_, _))
  extras: List<Feature> = match leg {
    :dawn => [
      :bend(:left, :easy), :bend(:right, :easy), :bend(:left, :medium), :bend(:right, :medium),
    ]
    :dusk => [
      :bend(:left, :tight), :bend(:right, :medium), :hazard(:jump), :hazard(:jump), :hazard(:ford),
      :hazard(:narrows),
    ]
    :night => [
      :bend(:left, :medium), :bend(:right, :tight), :bend(:left, :hairpin), :bend(:right, :hairpin),
      :hazard(:jump), :hazard(:ford), :hazard(:narrows),
    ]
  }

  bends + extras
}

const manners: List<Text> = [
  "Simpering", "Fawning", "Gushing", "Blushing", "Doting", "Swooning", "Curtsey",
]

const landforms: List<Text> = [
  "Moor", "Wood", "Fell", "Bottom", "Heath", "Hollow", "Common", "Edge",
]

fn name_of(number: RallyNumber, leg: Leg) -> Text {
  manner = manners[(number + 2 * Int(leg)) % manners.size]
  "{manner} {landforms[(number + 3 * Int(leg)) % landforms.size]}"
}

// The navigator always knows of a bend before the driver can see it.
claim every leg: Leg { leg.sight < least_notice }
