// The three stages of a rally. Everything about them follows from the rally's class and number.
import random { Rng }
import ./class { Class, RallyId }
import ./code { Code, Pattern }
import ./feature { Feature, all_features }
import ./navigator { least_notice }
import ./road { Road }
import ./route

// The driver can see `sight` meters through the fog.
pub table Leg | title: Str | weather: Str           | sight: Int {
  dawn        | "Stage 1"  | "Dawn mist"            | 48
  dusk        | "Stage 2"  | "Thick fog at dusk"    | 42
  night       | "Stage 3"  | "Pea soup at midnight" | 36
}

pub data Stage { class: Class, leg: Leg, name: Text, road: Road }
  where road.notes.all(note => class.has(note.feature))

// A rally has four streams of random numbers: one for its code, and then one for each road.
fn stream(id: RallyId, index: Int) -> Rng { random.stream(id.number, 4 * Int(id.class) + index) }

pub fn Stage.new(id: RallyId, leg: Leg) -> Stage {
  claim result.class == id.class and result.leg == leg

  var rng = stream(id, 1 + Int(leg))
  road = route.with_features(edit rng, features_of(leg))
  Stage { class: id.class, leg, name: name_of(id, leg), road }
}

pub fn code_of(id: RallyId) -> Code {
  claim if id.class == :club { result.pattern() == :warmer_is_tighter }

  var rng = stream(id, 0)
  pattern: Pattern = match id.class {
    :club => :warmer_is_tighter
    :masters => Pattern.all[rng.below(Pattern.all.size)]
  }

  Code(edit rng, pattern)
}

// Every stage has every kind of bend. The hazards join in once those have had time to sink in.
fn features_of(leg: Leg) -> List<Feature> {
  bends = all_features.filter(feature => feature is :bend(_, _))
  extras: List<Feature> = match leg {
    :dawn => [
      :bend(:left, :easy), :bend(:right, :easy), :bend(:left, :medium), :bend(:right, :medium),
    ]
    :dusk => [
      :bend(:left, :tight), :bend(:right, :medium), :hazard(:jump), :hazard(:jump), :hazard(:ford),
      :hazard(:narrows),
    ]
    :night => [
      :bend(:left, :medium), :bend(:right, :tight), :bend(:left, :hairpin), :bend(:right, :hairpin),
      :hazard(:jump), :hazard(:ford), :hazard(:narrows),
    ]
  }

  bends + extras
}

const manners: List<Text> = [
  "Simpering", "Fawning", "Gushing", "Blushing", "Doting", "Swooning", "Curtsey",
]

const landforms: List<Text> = [
  "Moor", "Wood", "Fell", "Bottom", "Heath", "Hollow", "Common", "Edge",
]

fn name_of(id: RallyId, leg: Leg) -> Text {
  manner = manners[(id.number + Int(id.class) + 2 * Int(leg)) % manners.size]
  "{manner} {landforms[(id.number + 3 * Int(leg)) % landforms.size]}"
}

// The navigator always knows of a bend before the driver can see it.
claim every leg: Leg { leg.sight < least_notice }
