// The three stages of a rally. Everything about them follows from the rally's class and number.
import random { Rng }
import ./class { Class, RallyId }
import ./code { Code, Pattern }
import ./feature { Feature, Severity, Side, all_features }
import ./navigator { least_notice }
import ./road { Road }
import ./route { Section }

pub table Leg | title: Str | weather: Str {
  dawn        | "Stage 1"  | "Dawn mist"
  dusk        | "Stage 2"  | "Thick fog at dusk"
  night       | "Stage 3"  | "Pea soup at midnight"
}

table sight_on(class: Class, leg: Leg) -> Int {
  :club    | :dawn  => 48
  :club    | :dusk  => 42
  :club    | :night => 36
  :masters | :dawn  => 24
  :masters | :dusk  => 21
  :masters | :night => 18
}

pub data Stage { class: Class, leg: Leg, name: Text, road: Road }
  where road.notes.all(note => class.has(note.feature))

// How many meters the driver can see through the fog.
pub fn Stage.sight(self) -> Int { sight_on(@class, @leg) }

// A rally has four streams of random numbers: one for its code, and then one for each road.
fn stream(id: RallyId, index: Int) -> Rng { random.stream(id.number, 4 * Int(id.class) + index) }

pub fn Stage.new(id: RallyId, leg: Leg) -> Stage {
  claim result.class == id.class and result.leg == leg

  var rng = stream(id, 1 + Int(leg))
  sections: List<Section> = match id.class {
    :club => club_features(leg).map(feature => [feature])
    :masters => masters_sections(edit rng, leg)
  }

  road = route.with_sections(edit rng, sections)
  Stage { class: id.class, leg, name: name_of(id, leg), road }
}

pub fn code_of(id: RallyId) -> Code {
  claim if id.class == :club { result.pattern() == :warmer_is_tighter }

  var rng = stream(id, 0)
  pattern: Pattern = match id.class {
    :club => :warmer_is_tighter
    :masters => Pattern.all[rng.below(Pattern.all.size)]
  }

  Code(edit rng, pattern)
}

// Every stage has every kind of bend. The hazards join in once those have had time to sink in.
fn club_features(leg: Leg) -> List<Feature> {
  bends = all_features.filter(feature => feature is :bend(_, _))
  extras: List<Feature> = match leg {
    :dawn => [
      :bend(:left, :easy), :bend(:right, :easy), :bend(:left, :medium), :bend(:right, :medium),
    ]
    :dusk => [
      :bend(:left, :tight), :bend(:right, :medium), :hazard(:jump), :hazard(:jump), :hazard(:ford),
      :hazard(:narrows),
    ]
    :night => [
      :bend(:left, :medium), :bend(:right, :tight), :bend(:left, :hairpin), :bend(:right, :hairpin),
      :hazard(:jump), :hazard(:ford), :hazard(:narrows),
    ]
  }

  bends + extras
}

// In each of these, the first bend slows a car enough to get round the second. Even the Baron
// hits the wall where a fast bend runs straight into a sharper one.
const linked_pairs: List<(Severity, Severity)> = [
  (:medium, :easy), (:tight, :easy), (:tight, :hairpin), (:hairpin, :easy), (:hairpin, :medium),
]

// Every stage has every kind of bend on its own, and some linked pairs besides.
fn masters_sections(edit rng: Rng, leg: Leg) -> List<Section> {
  features = Class.masters.features().filter(feature => leg != :dawn or feature is :bend(_, _))
  pairs = rng.sample(linked_pairs, if leg == :night { 3 } else { 2 })
  features.map(feature => [feature])
    + pairs.map(((first, second)) => linked_pair(edit rng, first, second))
}

fn linked_pair(edit rng: Rng, first: Severity, second: Severity) -> Section {
  (way, other_way): (Side, Side) = if rng.chance(0.5) { (:left, :right) } else { (:right, :left) }
  [:bend(way, first), :bend(other_way, second)]
}

const manners: List<Text> = [
  "Simpering", "Fawning", "Gushing", "Blushing", "Doting", "Swooning", "Curtsey",
]

const landforms: List<Text> = [
  "Moor", "Wood", "Fell", "Bottom", "Heath", "Hollow", "Common", "Edge",
]

fn name_of(id: RallyId, leg: Leg) -> Text {
  manner = manners[(id.number + Int(id.class) + 2 * Int(leg)) % manners.size]
  "{manner} {landforms[(id.number + 3 * Int(leg)) % landforms.size]}"
}

// The navigator always knows of a bend before the driver can see it.
claim every class: Class {
  every leg: Leg { sight_on(class, leg) < least_notice }
}
