// What's kept of a rally, so that it can be carried on from its last stop after a reload.
import json { Json }
import ./class { Class, RallyId, RallyNumber }
import ./compliment { Compliment }
import ./feature { Feature }
import ./ghost { Ghost, Opponent }
import ./rally { Questions, Rally }
import ./records
import ./run { Outcome, Run }
import ./trail { Trail }

// The roads and the code follow from the class and the number. The ghost's trails don't, since
// finishing the last stage may replace the very best that was being chased.
pub data Save {
  class: Class = :club,  // A save from before there were classes has none.
  number: RallyNumber,
  opponent: Opponent,
  ghost_trails: List<Trail>,
  stages: List<Outcome>,
  guesses: Map<Compliment, Feature>,
  questions: Questions = [],
} where ghost_trails.size == 3 and 1 <= stages.size <= 3

pub Save is Json

// A stage that's under way is left out.
pub fn Save.of(rally: Rally, opponent: Opponent, ghost: Ghost) -> Save {
  require rally.runs[0].is_over()
  claim result.opponent == opponent and identical(result.ghost().trails, ghost.trails)

  runs = rally.runs_that_are_over()

  // A drive that's too long will never be a ghost, and could fill the room that the records need.
  needs_poses = not records.is_too_long(runs.sum(run => run.time()))
  stages = runs.map(run => if needs_poses { run.outcome() } else { without_poses(run.outcome()) })
  Save {
    class: rally.id.class,
    number: rally.id.number,
    opponent,
    ghost_trails: ghost.trails,
    stages,
    guesses: rally.guesses,
    questions: rally.questions,
  }
}

fn without_poses(outcome: Outcome) -> Outcome {
  Outcome { ..outcome, trail: Trail { ..outcome.trail, poses: [outcome.trail.poses[0]] } }
}

pub fn Save.id(self) -> RallyId { RallyId { class: @class, number: @number } }
pub fn Save.rally(self) -> Rally { Rally.after(@id(), @stages, @guesses, @questions) }
pub fn Save.ghost(self) -> Ghost { Ghost { name: @opponent.title(), trails: @ghost_trails } }

pub proof fn a_rally_carries_on_as_it_was(before: Rally, opponent: Opponent, ghost: Ghost) {
  require before.runs[0].is_over()

  // Only the last stage can be under way, and it counts for nothing if it is.
  spec finished = before.runs[..before.runs.size - if before.run().is_over() { 0 } else { 1 }]
  claim if Save.of(before, opponent, ghost) returns save {
    if save.rally() returns after {
      after.id == before.id
        and after.code == before.code
        and identical(after.guesses, before.guesses)
        and after.questions == before.questions
        and after.run().is_over()
        and after.runs.size == finished.size
        and every i, run in finished {
          are_alike(after.runs[i], run)
            // A drive that could still be a record has its whole trail.
            and (finished.sum(it => it.time()) > 120_000
              or identical(after.runs[i].trail(), run.trail()))
        }
    }
  }
}

// Just the same calls have been heard, so the notebook and its map give away nothing new.
spec fn are_alike(one: Run, other: Run) -> Bool {
  identical(one.stage, other.stage)
    and one.time() == other.time()
    and one.crashes == other.crashes
    and one.navigator.calls.size == other.navigator.calls.size
    and every i, call in one.navigator.calls {
      call.note == other.navigator.calls[i].note
        and call.compliment == other.navigator.calls[i].compliment
    }
}
