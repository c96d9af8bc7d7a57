// The two classes of rally, and what tells one rally from another.
import ./feature { Feature, all_features }

pub table Class | title: Str | manner: Str {
  club          | "Club"     | "A gentle introduction"
  masters       | "Masters"  | "Understand him, or lose"
}

pub fn Class.has(self, feature: Feature) -> Bool { self == :masters or feature is not :tightens(_) }

pub fn Class.features(self) -> List<Feature> {
  claim every feature: Feature { result.has(feature) == @has(feature) }
  claim every feature: Feature {
    result.count(it => it == feature) == if @has(feature) { 1 } else { 0 }
  }

  all_features.filter(feature => @has(feature))
}

pub type RallyNumber = Int where 1 <= it <= 9999, "Choose a number from 1 to 9999."

// Rallies of different classes have nothing in common, even if they have the same number.
pub data RallyId { class: Class, number: RallyNumber }

pub fn club(number: RallyNumber) -> RallyId { RallyId { class: :club, number } }
pub fn masters(number: RallyNumber) -> RallyId { RallyId { class: :masters, number } }

// What it's called in the middle of a sentence.
pub fn RallyId.name(self) -> Text {
  match @class {
    :club => "rally {@number}"
    :masters => "Masters rally {@number}"
  }
}
