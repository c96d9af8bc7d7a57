// The translator's code, which says what compliment each feature turns into.
import random { Rng }
import ./compliment { Compliment, Topic, Warmth }
import ./feature { Feature, Severity, Side }

// Each side has a topic, whose warmth tells how sharp the bend is. Each other feature has one
// compliment, whose warmth is a red herring.
pub type Code {
  left: Topic,
  right: Topic,
  jump: Compliment,
  ford: Compliment,
  narrows: Compliment,
  left_tightens: Compliment,
  right_tightens: Compliment,
}
  claim are_distinct([
    @left,
    @right,
    @jump.topic,
    @ford.topic,
    @narrows.topic,
    @left_tightens.topic,
    @right_tightens.topic,
  ])

spec fn are_distinct(topics: [Topic]) -> Bool {
  every later in 0..topics.size {
    every earlier in 0..later { topics[earlier] != topics[later] }
  }
}

// Club's codes would change if these were drawn in another order.
pub fn Code.new(edit rng: Rng) -> Code {
  var taken = List<Topic>()
  left = fresh_topic(edit rng, edit taken)
  right = fresh_topic(edit rng, edit taken)
  jump = fresh_topic(edit rng, edit taken)
  ford = fresh_topic(edit rng, edit taken)
  narrows = fresh_topic(edit rng, edit taken)
  Code {
    left,
    right,
    jump: any_compliment(edit rng, jump),
    ford: any_compliment(edit rng, ford),
    narrows: any_compliment(edit rng, narrows),
    left_tightens: fresh_compliment(edit rng, edit taken),
    right_tightens: fresh_compliment(edit rng, edit taken),
  }
}

fn fresh_topic(edit rng: Rng, edit taken: List<Topic>) -> Topic {
  claim not (old taken).has(result) and taken == old taken + [result]

  free = Topic.all.filter(topic => not taken.has(topic))
  fresh = free[rng.below(free.size)]
  taken.push(fresh)
  fresh
}

fn fresh_compliment(edit rng: Rng, edit taken: List<Topic>) -> Compliment {
  topic = fresh_topic(edit rng, edit taken)
  any_compliment(edit rng, topic)
}

fn any_compliment(edit rng: Rng, topic: Topic) -> Compliment {
  Compliment { topic, warmth: Warmth.all[rng.below(Warmth.all.size)] }
}

table warmth_for(severity: Severity) -> Warmth {
  :easy    => :civil
  :medium  => :fond
  :tight   => :glowing
  :hairpin => :rapturous
}

pub fn Code.translate(self, feature: Feature) -> Compliment {
  match feature {
    :bend(:left, severity) => Compliment { topic: @left, warmth: warmth_for(severity) }
    :bend(:right, severity) => Compliment { topic: @right, warmth: warmth_for(severity) }
    :hazard(:jump) => @jump
    :hazard(:ford) => @ford
    :hazard(:narrows) => @narrows
    :tightens(:left) => @left_tightens
    :tightens(:right) => @right_tightens
  }
}

// A driver who has learned what some words mean is never misled by them.
pub proof fn same_words_mean_same_feature(code: Code, a: Feature, b: Feature) {
  claim (code.translate(a).words() == code.translate(b).words()) == (a == b)

  compliment.no_two_compliments_read_alike(code.translate(a), code.translate(b))
}

// The page gives the player these two hints.
pub proof fn bends_follow_a_pattern(code: Code, a: Feature, b: Feature) {
  claim if a is :bend(side, severity) and b is :bend(other_side, other_severity) {
    (code.translate(a).topic == code.translate(b).topic) == (side == other_side)
      and (Int(code.translate(a).warmth) > Int(code.translate(b).warmth))
        == (Int(severity) > Int(other_severity))
  }
}

// The worst mistake would be to sound calm about a sharp bend. Only the sharp ones are exclaimed.
pub proof fn sharp_bends_are_exclaimed(code: Code, side: Side, severity: Severity) {
  claim code.translate(:bend(side, severity)).words().ends_with("!")
    == (severity is :tight | :hairpin)
}
