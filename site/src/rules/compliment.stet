// Everything that the translator knows how to say.

// A topic's name is a word in each of its compliments, so that the page can pick it out.
pub type Topic =
  | hair
  | eyes
  | voice
  | cooking
  | dancing
  | wit
  | knees
  | handwriting
  | cardigan
  | garden

// These go from the coolest praise to the warmest.
pub type Warmth = civil | fond | glowing | rapturous

pub data Compliment { topic: Topic, warmth: Warmth }

pub fn Compliment.words(self) -> Str { wording(@topic, @warmth) }

table wording(topic: Topic, warmth: Warmth) -> Str {
  :hair        | :civil     => "Your hair looks tidy."
  :hair        | :fond      => "Your hair is rather lovely."
  :hair        | :glowing   => "What magnificent hair you have!"
  :hair        | :rapturous => "I would go to war for your hair!"
  :eyes        | :civil     => "Your eyes are well spaced."
  :eyes        | :fond      => "You have such kind eyes."
  :eyes        | :glowing   => "Your eyes outshine the stars!"
  :eyes        | :rapturous => "Let me drown in your eyes forever!"
  :voice       | :civil     => "Your voice carries well."
  :voice       | :fond      => "Your voice is a real pleasure."
  :voice       | :glowing   => "Your voice shames the nightingale!"
  :voice       | :rapturous => "Angels hear your voice and resign!"
  :cooking     | :civil     => "Your cooking is edible."
  :cooking     | :fond      => "I do enjoy your cooking."
  :cooking     | :glowing   => "Your cooking deserves a medal!"
  :cooking     | :rapturous => "Bury me in your cooking, I beg you!"
  :dancing     | :civil     => "Your dancing harms nobody."
  :dancing     | :fond      => "Your dancing is quite charming."
  :dancing     | :glowing   => "Swans envy your dancing!"
  :dancing     | :rapturous => "Your dancing has healed my soul!"
  :wit         | :civil     => "Your wit is coming along."
  :wit         | :fond      => "Your wit always cheers me."
  :wit         | :glowing   => "Your wit is simply dazzling!"
  :wit         | :rapturous => "Carve your wit upon the moon!"
  :knees       | :civil     => "Your knees seem sensible."
  :knees       | :fond      => "You have handsome knees."
  :knees       | :glowing   => "Sculptors dream of your knees!"
  :knees       | :rapturous => "Marry me, and bring those knees!"
  :handwriting | :civil     => "Your handwriting is legible."
  :handwriting | :fond      => "Your handwriting is so pretty."
  :handwriting | :glowing   => "Your handwriting is high art!"
  :handwriting | :rapturous => "I want your handwriting on my tomb!"
  :cardigan    | :civil     => "That cardigan fits."
  :cardigan    | :fond      => "That cardigan really suits you."
  :cardigan    | :glowing   => "That cardigan is a triumph!"
  :cardigan    | :rapturous => "Empires will fall for that cardigan!"
  :garden      | :civil     => "Your garden is well kept."
  :garden      | :fond      => "Your garden is a delight."
  :garden      | :glowing   => "Your garden puts Eden to shame!"
  :garden      | :rapturous => "I saw your garden and wept for a year!"
}

pub proof fn no_two_compliments_read_alike(a: Compliment, b: Compliment) {
  claim (a.words() == b.words()) == (a == b)
}
