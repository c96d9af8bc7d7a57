// A whole rally: three runs under one code, the driver's guesses and questions about it, and the
// phrase book.
import ./car { Controls }
import ./class { RallyId }
import ./code { Code }
import ./compliment { Compliment }
import ./feature { Feature, all_features }
import ./run { Outcome, Run }
import ./stage { Leg, Stage }
import ./survey { Note }

const questions_a_stop = 2

// `stop` is the stage after which it was asked.
pub data Question { compliment: Compliment, stop: Leg }

pub type Questions = List<Question>
  where Leg.all.all(leg => it.count(question => question.stop == leg) <= questions_a_stop)

// `runs` has one for each stage so far, and the last is the one that's being driven.
pub type Rally {
  pub readonly id: RallyId,
  pub readonly code: Code,
  pub readonly runs: List<Run>,
  pub readonly guesses: Map<Compliment, Feature> = Map(),
  pub readonly questions: List<Question> = [],
}
  claim 1 <= @runs.size <= 3
  claim every run in @runs { run.navigator.code == @code }
  // The stages come in order, and none is left until it's over.
  claim every i, run in @runs {
    Int(run.stage.leg) == i and (i == @runs.size - 1 or run.is_over())
  }
  claim every run in @runs[..@runs.size - 1] { run.finish_ticks is not none }
  // The class and the number decide the code and the roads, so a friend or a ghost drives the same
  // rally.
  claim @code == stage.code_of(@id)
  claim every run in @runs { identical(run.stage, Stage(@id, run.stage.leg)) }
  claim every run in @runs { run.stage.class == @id.class }
  // No stop ever has more than two questions.
  claim every leg: Leg { @questions.count(question => question.stop == leg) <= 2 }

pub fn Rally.new(id: RallyId) -> Rally {
  claim result.id == id and result.runs.size == 1 and result.guesses.is_empty()
  claim result.questions.is_empty()

  code = stage.code_of(id)
  Rally { id, code, runs: [Run(Stage(id, :dawn), code)] }
}

// The rally as it stands at the end of the last of these stages.
pub fn Rally.after(
  id: RallyId,
  outcomes: [Outcome],
  take guesses: Map<Compliment, Feature>,
  take questions: Questions,
) -> Rally {
  require 1 <= outcomes.size <= 3
  claim result.id == id and identical(result.guesses, guesses) and result.questions == questions
  claim result.runs.size == outcomes.size
  claim every i, run in result.runs { run.is_over() and identical(run.outcome(), outcomes[i]) }

  code = stage.code_of(id)
  runs = List.filled_by(outcomes.size, i => Run.finished(Stage(id, Leg.all[i]), code, outcomes[i]))
  Rally { id, code, runs, guesses, questions }
}

pub fn Rally.run(self) -> read Run { @runs[@runs.size - 1] }
pub fn Rally.next_leg(self) -> Leg? { Leg.all.get(@runs.size) }
pub fn Rally.is_over(self) -> Bool { @run().is_over() and @next_leg() is none }
pub fn Rally.time(self) -> Int { @runs.sum(run => run.time()) }

// The first stop comes three seconds after the first finish line. The driver has a time to lose
// from the line on, but there's nothing to save until the stop, which is where a rally carries on.
pub fn Rally.has_crossed_a_finish_line(self) -> Bool { @runs[0].finish_ticks is not none }
pub fn Rally.has_reached_a_stop(self) -> Bool { @runs[0].is_over() }

// A stage is still under way between the finish line and the stop.
pub fn Rally.runs_that_are_over(self) -> [Run] {
  if @run().is_over() { @runs } else { @runs[..@runs.size - 1] }
}

pub fn Rally.tick(edit self, controls: Controls) {
  claim @code == old @code
  claim @keeps_all_but_the_last_run_of(old self)

  @runs[@runs.size - 1].tick(controls)
}

pub fn Rally.restart_stage(edit self) {
  claim @code == old @code
  claim @keeps_all_but_the_last_run_of(old self)
  claim identical(@run().stage, old @run().stage) and @run().time() == 0

  @runs[@runs.size - 1] = Run(@run().stage, @code)
}

spec fn Rally.keeps_all_but_the_last_run_of(self, before: Rally) -> Bool {
  @id == before.id
    and identical(@guesses, before.guesses)
    and @questions == before.questions
    and @runs.size == before.runs.size
    and every i in 0..@runs.size - 1 { identical(@runs[i], before.runs[i]) }
}

// Does nothing until the stage before it is over.
pub fn Rally.start_next_stage(edit self) {
  claim @code == old @code
  claim @id == old @id and identical(@guesses, old @guesses) and @questions == old @questions
  claim @runs.size == if old @run().is_over() { min(old @runs.size + 1, 3) } else { old @runs.size }
  claim every i, run in old @runs { identical(@runs[i], run) }

  leg = @next_leg() else return
  if @run().is_over() { @runs.push(Run(Stage(@id, leg), @code)) }
}

pub fn Rally.guess(edit self, compliment: Compliment, feature: Feature?) {
  claim @code == old @code
  claim @id == old @id and identical(@runs, old @runs) and @questions == old @questions
  claim every other: Compliment {
    @guesses.get(other) == if other == compliment { feature } else { old @guesses.get(other) }
  }

  if feature is some(guess) {
    @guesses[compliment] = guess
  } else {
    _ = @guesses.swap_remove(compliment)
  }
}

spec fn Rally.has_heard(self, compliment: Compliment) -> Bool {
  any run in @runs {
    any call in run.navigator.calls { call.compliment == compliment }
  }
}

pub fn Rally.times_heard(self, compliment: Compliment) -> Int {
  claim (result > 0) == @has_heard(compliment)

  @runs.sum(run => run.navigator.calls.count(call => call.compliment == compliment))
}

// What the driver has heard so far. It's sorted by the words, so its order gives nothing away.
pub fn Rally.compliments_heard(self) -> List<Compliment> {
  claim every compliment in result { @has_heard(compliment) }
  claim every run in @runs {
    every call in run.navigator.calls { result.has(call.compliment) }
  }

  claim every i in 1..result.size {
    (above, below) = (result[i - 1], result[i])
    Int(above.topic) < Int(below.topic)
      or (above.topic == below.topic and Int(above.warmth) <= Int(below.warmth))
  }

  all_features
    .map(feature => @code.translate(feature))
    .filter(compliment => @times_heard(compliment) > 0)
    .sorted_by(compliment => (Int(compliment.topic), Int(compliment.warmth)))
}

pub fn Rally.has_asked_about(self, compliment: Compliment) -> Bool {
  @questions.any(question => question.compliment == compliment)
}

// Only Masters has questions, and only at the stop after a stage.
pub fn Rally.questions_left(self) -> Int {
  if @id.class == :club or not @run().is_over() { return 0 }
  questions_a_stop - @questions.count(question => question.stop == @run().stage.leg)
}

// Does nothing if there's no question left, or if the answer is already known.
pub fn Rally.ask(edit self, compliment: Compliment) {
  spec stop = (old @run()).stage.leg
  spec is_allowed = old @id.class == :masters
    and old @run().is_over()
    and (old @questions).count(question => question.stop == stop) < 2
    and every question in old @questions { question.compliment != compliment }
  claim @questions
    == if is_allowed { old @questions + [Question { compliment, stop }] } else { old @questions }

  // Asking makes no guess, and changes nothing else.
  claim @id == old @id and identical(@runs, old @runs) and identical(@guesses, old @guesses)

  if @questions_left() > 0 and not @has_asked_about(compliment) {
    @questions.push(Question { compliment, stop: @run().stage.leg })
  }
}

// The parts of the latest stage that light up on its map, when a compliment is pointed at.
pub fn Rally.lit_by(self, compliment: Compliment) -> List<Note> {
  spec is_secret = @id.class == :masters
    and every question in @questions { question.compliment != compliment }
  claim if is_secret { result.is_empty() }
  claim every note in result { @code.translate(note.feature) == compliment }

  // At a stop, each part is lit whole. During a stage, nothing is lit beyond the fog.
  claim every call in @run().navigator.calls {
    if call.compliment == compliment and not is_secret and @run().is_over() {
      result.has(call.note)
    }
  }

  spec last = @run().last_meter_seen()
  claim every note in result { note.end <= last }
  claim every call in @run().navigator.calls {
    if call.compliment == compliment and not is_secret and call.note.start < last {
      result.has(Note { ..call.note, end: min(call.note.end, last) })
    }
  }

  if @id.class == :masters and not @has_asked_about(compliment) { return [] }
  calls = @run().navigator.calls.filter(call => call.compliment == compliment)
  @run().parts_seen(calls.map(call => call.note))
}

pub data Entry { compliment: Compliment, meaning: Feature, guess: Feature? }

pub fn Entry.is_solved(self) -> Bool { @guess == some(@meaning) }

pub fn Rally.phrase_book(self) -> List<Entry> {
  // Whatever was said on any stage is in the book, and only ever beside the warning it stood for.
  claim every run in @runs {
    every call in run.navigator.calls {
      (any entry in result { entry.compliment == call.compliment }) and every entry in result {
        (entry.compliment.words() == call.compliment.words())
          == (entry.meaning == call.note.feature)
      }
    }
  }

  // Each of the class's warnings is there once, with the guess that was made about its compliment.
  claim every feature: Feature {
    result.count(entry => entry.meaning == feature)
      == if @id.class == :club and feature is :tightens(_) { 0 } else { 1 }
  }

  claim every entry in result { entry.guess == @guesses.get(entry.compliment) }

  features = @id.class.features()
  prove every run in @runs {
    every call in run.navigator.calls { features.has(call.note.feature) }
  }

  prove every a: Feature {
    every b: Feature {
      (@code.translate(a).words() == @code.translate(b).words()) == (a == b)
    }
  } by {
    code.same_words_mean_same_feature(@code, a, b)
  }

  features.map(meaning => {
    compliment = @code.translate(meaning)
    Entry { compliment, meaning, guess: @guesses.get(compliment) }
  })
}

// The brief's first rule, for any two calls of a rally, on the same stage or on different ones.
pub proof fn a_phrase_keeps_its_meaning(rally: Rally, one: Run, other: Run) {
  require rally.runs.has(one) and rally.runs.has(other)
  claim every a in one.navigator.calls {
    every b in other.navigator.calls {
      (a.compliment.words() == b.compliment.words()) == (a.note.feature == b.note.feature)
    }
  }
}
