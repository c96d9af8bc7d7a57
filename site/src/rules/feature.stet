// The things on a road that a navigator warns of.

pub table Side | word: Str | sign: Int {
  left         | "left"    | 1
  right        | "right"   | -1
}

// These go from the gentlest bend to the sharpest.
pub table Severity | word: Str {
  easy             | "Easy"
  medium           | "Medium"
  tight            | "Tight"
  hairpin          | "Hairpin"
}

pub table Hazard | word: Str {
  jump           | "Jump"
  ford           | "Water splash"
  narrows        | "Road narrows"
}

// A bend that tightens begins as an easy one, and then becomes a hairpin.
pub type Feature = bend(Side, Severity) | hazard(Hazard) | tightens(Side)

pub const all_features: List<Feature> = [
  :bend(:left, :easy), :bend(:left, :medium), :bend(:left, :tight), :bend(:left, :hairpin),
  :bend(:right, :easy), :bend(:right, :medium), :bend(:right, :tight), :bend(:right, :hairpin),
  :hazard(:jump), :hazard(:ford), :hazard(:narrows), :tightens(:left), :tightens(:right),
]

// What the navigator says, before the translator gets hold of it.
pub fn Feature.warning(self) -> Text {
  match self {
    :bend(side, severity) => "{severity.word} {side.word}"
    :hazard(hazard) => hazard.word
    :tightens(:left) => "Left tightens"
    :tightens(:right) => "Right tightens"
  }
}

// The way that the road turns, if it does.
pub fn Feature.side(self) -> Side? {
  match self {
    :bend(side, _) | :tightens(side) => side
    :hazard(_) => none
  }
}
