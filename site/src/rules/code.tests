import random
import ./feature { all_features }

fn code_for(seed: Int) -> Code {
  var rng = random.new(seed)
  Code(edit rng)
}

test "eleven features get eleven different compliments" (seed: Int) {
  code = code_for(seed)
  expect Set.of(all_features.map(feature => code.translate(feature))).size == 11
}

test "any topic can turn out to mean left" {
  expect Set.of(List.filled_by(100, seed => code_for(seed).left)).size == Topic.all.size
}

test "each compliment names its own topic, and no other" {
  compliment = Compliment { topic: each(Topic.all), warmth: each(Warmth.all) }
  expect Topic.all.filter(topic => compliment.words().contains(" {topic.name}"))
    == [compliment.topic]
}
