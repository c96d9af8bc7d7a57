import random
import ./feature { all_features }

fn code_for(seed: Int, pattern: Pattern) -> Code {
  var rng = random.new(seed)
  Code(edit rng, pattern)
}

test "thirteen features get thirteen different compliments" (seed: Int, pattern: Pattern) {
  code = code_for(seed, pattern)
  expect Set.of(all_features.map(feature => code.translate(feature))).size == 13
}

test "any topic can turn out to mean left" {
  pattern = each(Pattern.all)
  lefts = List.filled_by(100, seed => code_for(seed, pattern).translate(:bend(:left, :easy)))
  expect Set.of(lefts.map(it => it.topic)).size == Topic.all.size
}

test "where warmth tells the side, any two grades of it can turn out to mean left and right" {
  codes = List.filled_by(100, seed => code_for(seed, :warmth_is_side))
  pairs = codes.map(code => Side.all.map(side => code.translate(:bend(side, :easy)).warmth))
  expect Set.of(pairs).size == 12
}

test "a feature with a topic of its own can turn out to have any warmth" {
  (pattern, feature) = (each(Pattern.all), each(all_features[8..]))
  expect Set.of(List.filled_by(50, seed => code_for(seed, pattern).translate(feature).warmth)).size
    == 4
}

test "each compliment names its own topic, and no other" {
  compliment = Compliment { topic: each(Topic.all), warmth: each(Warmth.all) }
  expect Topic.all.filter(topic => compliment.words().contains(" {topic.name}"))
    == [compliment.topic]
}

// No proof can tell how warm some words are. So this is a reader's judgment of the ones that carry
// the feeling, by the bend that each would lead a driver to expect. Judge a new compliment here.
fn telling_words(severity: Severity) -> List<Text> {
  match severity {
    // These are barely praise at all.
    :easy => [
      "tidy", "well spaced", "carries well", "edible", "harms nobody", "coming along", "sensible",
      "legible", "fits", "well kept",
    ]
    // A friend might say these.
    :medium => [
      "lovely", "kind", "pleasure", "enjoy", "charming", "cheers", "handsome", "pretty", "suits",
      "delight",
    ]
    // These rank you above the rest of the world.
    :tight => [
      "magnificent", "outshine", "shame", "medal", "envy", "dazzling", "dream", "high art",
      "triumph",
    ]
    // Whoever says these has lost his head.
    :hairpin => [
      "go to war", "drown", "Angels", "Bury me", "my soul", "the moon", "Marry me", "my tomb",
      "Empires", "wept",
    ]
  }
}

test "whatever the topic, a bend's words are as warm as the bend is tight" {
  (topic, side, severity) = (each(Topic.all), each(Side.all), each(Severity.all))
  code = List
      .filled_by(200, seed => code_for(seed, :warmer_is_tighter))
      .first_where(code => code.translate(:bend(side, :easy)).topic == topic)
    else panic("no code has that topic")
  words = code.translate(:bend(side, severity)).words()
  expect Severity.all.filter(other => telling_words(other).any(word => words.contains(word)))
    == [severity]
}
