// The translator's code, which says what compliment each feature turns into.
import random { Rng }
import ./compliment { Compliment, Topic, Warmth }
import ./feature { Feature, Severity, Side }

// Each side has a topic, whose warmth tells how sharp the bend is. Each hazard has one compliment,
// whose warmth is a red herring.
pub type Code { left: Topic, right: Topic, jump: Compliment, ford: Compliment, narrows: Compliment }
  claim @left != @right and @jump.topic != @ford.topic
  claim @narrows.topic != @jump.topic and @narrows.topic != @ford.topic
  claim every topic in [@jump.topic, @ford.topic, @narrows.topic] {
    topic != @left and topic != @right
  }

pub fn Code.new(edit rng: Rng) -> Code {
  left = fresh_topic(edit rng, [])
  right = fresh_topic(edit rng, [left])
  jump = fresh_topic(edit rng, [left, right])
  ford = fresh_topic(edit rng, [left, right, jump])
  narrows = fresh_topic(edit rng, [left, right, jump, ford])
  Code {
    left,
    right,
    jump: any_compliment(edit rng, jump),
    ford: any_compliment(edit rng, ford),
    narrows: any_compliment(edit rng, narrows),
  }
}

fn fresh_topic(edit rng: Rng, taken: [Topic]) -> Topic {
  claim not taken.has(result)

  free = Topic.all.filter(topic => not taken.has(topic))
  free[rng.below(free.size)]
}

fn any_compliment(edit rng: Rng, topic: Topic) -> Compliment {
  Compliment { topic, warmth: Warmth.all[rng.below(Warmth.all.size)] }
}

table warmth_for(severity: Severity) -> Warmth {
  :easy    => :civil
  :medium  => :fond
  :tight   => :glowing
  :hairpin => :rapturous
}

pub fn Code.translate(self, feature: Feature) -> Compliment {
  match feature {
    :bend(:left, severity) => Compliment { topic: @left, warmth: warmth_for(severity) }
    :bend(:right, severity) => Compliment { topic: @right, warmth: warmth_for(severity) }
    :hazard(:jump) => @jump
    :hazard(:ford) => @ford
    :hazard(:narrows) => @narrows
  }
}

// A driver who has learned what some words mean is never misled by them.
pub proof fn same_words_mean_same_feature(code: Code, a: Feature, b: Feature) {
  claim (code.translate(a).words() == code.translate(b).words()) == (a == b)

  compliment.no_two_compliments_read_alike(code.translate(a), code.translate(b))
}

// The page gives the player these two hints.
pub proof fn bends_follow_a_pattern(code: Code, a: Feature, b: Feature) {
  claim if a is :bend(side, severity) and b is :bend(other_side, other_severity) {
    (code.translate(a).topic == code.translate(b).topic) == (side == other_side)
      and (Int(code.translate(a).warmth) > Int(code.translate(b).warmth))
        == (Int(severity) > Int(other_severity))
  }
}

// The worst mistake would be to sound calm about a sharp bend. Only the sharp ones are exclaimed.
pub proof fn sharp_bends_are_exclaimed(code: Code, side: Side, severity: Severity) {
  claim code.translate(:bend(side, severity)).words().ends_with("!")
    == (severity is :tight | :hairpin)
}
