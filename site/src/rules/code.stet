// The translator's code, which says what compliment each feature turns into.
import random { Rng }
import ./compliment { Compliment, Topic, Warmth }
import ./feature { Feature, Severity, Side }

// The ways that a code can tell the eight bends apart.
pub table Pattern   | rule: Str {
  warmer_is_tighter | "Each side has a topic, and warmer is tighter."
  cooler_is_tighter | "Each side has a topic, and cooler is tighter."
  warmth_is_side    | "Easy, medium, tight and hairpin each have a topic, and the warmth tells left from right."
}

type Bends =
  | by_side(left: Topic, right: Topic, is_reversed: Bool)
  | by_severity(topics: [Topic; 4], left: Warmth, right: Warmth)

// Each feature but the eight bends has one compliment, whose warmth is a red herring.
pub type Code {
  bends: Bends,
  jump: Compliment,
  ford: Compliment,
  narrows: Compliment,
  left_tightens: Compliment,
  right_tightens: Compliment,
}
  claim match @bends {
    :by_side(left, right, _) => are_distinct([left, right] + @other_topics())
    :by_severity(topics, left, right) => are_distinct(topics + @other_topics()) and left != right
  }

spec fn Code.other_topics(self) -> [Topic] {
  [@jump.topic, @ford.topic, @narrows.topic, @left_tightens.topic, @right_tightens.topic]
}

spec fn are_distinct(topics: [Topic]) -> Bool {
  every later in 0..topics.size {
    every earlier in 0..later { topics[earlier] != topics[later] }
  }
}

// Club's codes would change if these were drawn in another order.
pub fn Code.new(edit rng: Rng, pattern: Pattern) -> Code {
  claim result.pattern() == pattern

  var taken = List<Topic>()
  bends = fresh_bends(edit rng, edit taken, pattern)
  jump = fresh_topic(edit rng, edit taken)
  ford = fresh_topic(edit rng, edit taken)
  narrows = fresh_topic(edit rng, edit taken)
  Code {
    bends,
    jump: any_compliment(edit rng, jump),
    ford: any_compliment(edit rng, ford),
    narrows: any_compliment(edit rng, narrows),
    left_tightens: fresh_compliment(edit rng, edit taken),
    right_tightens: fresh_compliment(edit rng, edit taken),
  }
}

fn fresh_bends(edit rng: Rng, edit taken: List<Topic>, pattern: Pattern) -> Bends {
  first = fresh_topic(edit rng, edit taken)
  second = fresh_topic(edit rng, edit taken)
  if pattern != :warmth_is_side {
    return :by_side(first, second, pattern == :cooler_is_tighter)
  }

  third = fresh_topic(edit rng, edit taken)
  fourth = fresh_topic(edit rng, edit taken)
  left = Warmth.all[rng.below(Warmth.all.size)]
  others = Warmth.all.filter(warmth => warmth != left)
  :by_severity([first, second, third, fourth], left, others[rng.below(others.size)])
}

fn fresh_topic(edit rng: Rng, edit taken: List<Topic>) -> Topic {
  claim not (old taken).has(result) and taken == old taken + [result]

  free = Topic.all.filter(topic => not taken.has(topic))
  fresh = free[rng.below(free.size)]
  taken.push(fresh)
  fresh
}

fn fresh_compliment(edit rng: Rng, edit taken: List<Topic>) -> Compliment {
  topic = fresh_topic(edit rng, edit taken)
  any_compliment(edit rng, topic)
}

fn any_compliment(edit rng: Rng, topic: Topic) -> Compliment {
  Compliment { topic, warmth: Warmth.all[rng.below(Warmth.all.size)] }
}

pub fn Code.pattern(self) -> Pattern {
  match @bends {
    :by_side(_, _, false) => :warmer_is_tighter
    :by_side(_, _, true) => :cooler_is_tighter
    :by_severity(_, _, _) => :warmth_is_side
  }
}

table warmth_for(severity: Severity, is_reversed: Bool) -> Warmth {
  :easy    | false => :civil
  :medium  | false => :fond
  :tight   | false => :glowing
  :hairpin | false => :rapturous
  :easy    | true  => :rapturous
  :medium  | true  => :glowing
  :tight   | true  => :fond
  :hairpin | true  => :civil
}

fn Bends.translate(self, side: Side, severity: Severity) -> Compliment {
  match self {
    :by_side(left, right, is_reversed) => Compliment {
      topic: if side == :left { left } else { right },
      warmth: warmth_for(severity, is_reversed),
    }
    :by_severity(topics, left, right) => Compliment {
      topic: topics[Int(severity)],
      warmth: if side == :left { left } else { right },
    }
  }
}

pub fn Code.translate(self, feature: Feature) -> Compliment {
  match feature {
    :bend(side, severity) => @bends.translate(side, severity)
    :hazard(:jump) => @jump
    :hazard(:ford) => @ford
    :hazard(:narrows) => @narrows
    :tightens(:left) => @left_tightens
    :tightens(:right) => @right_tightens
  }
}

// A driver who has learned what some words mean is never misled by them.
pub proof fn same_words_mean_same_feature(code: Code, a: Feature, b: Feature) {
  claim (code.translate(a).words() == code.translate(b).words()) == (a == b)

  compliment.no_two_compliments_read_alike(code.translate(a), code.translate(b))
}

// The page tells the player of these patterns, and then names the one that was in use.
pub proof fn bends_follow_the_pattern(code: Code, a: Feature, b: Feature) {
  claim if a is :bend(side, severity) and b is :bend(other_side, other_severity) {
    (one, other) = (code.translate(a), code.translate(b))
    is_tighter = Int(severity) > Int(other_severity)
    match code.pattern() {
      :warmer_is_tighter => (one.topic == other.topic) == (side == other_side)
        and (Int(one.warmth) > Int(other.warmth)) == is_tighter
      :cooler_is_tighter => (one.topic == other.topic) == (side == other_side)
        and (Int(one.warmth) < Int(other.warmth)) == is_tighter
      :warmth_is_side => (one.topic == other.topic) == (severity == other_severity)
        and (one.warmth == other.warmth) == (side == other_side)
    }
  }
}

pub proof fn other_features_have_a_topic_each(code: Code, a: Feature, b: Feature) {
  claim if a is not :bend(_, _) {
    (code.translate(a).topic == code.translate(b).topic) == (a == b)
  }
}

// Where warmer is tighter, the worst mistake would be to sound calm about a sharp bend.
pub proof fn sharp_bends_are_exclaimed(code: Code, side: Side, severity: Severity) {
  require code.pattern() == :warmer_is_tighter
  claim code.translate(:bend(side, severity)).words().ends_with("!")
    == (severity is :tight | :hairpin)
}
