// Who there is to chase: the rivals, and the player's own best drives, which the browser keeps.
import storage
import ./rules/ghost { Ghost, Opponent }
import ./rules/rally { Rally }
import ./rules/records { Drive, Records }
import ./rules/stage { RallyNumber }

// A first rally has a few crashes in it, and the Vicar stays within reach despite them.
pub const usual = Opponent.rival(:vicar)

live saved = storage.slot("records", Records {})

pub fn best_time(number: RallyNumber) -> Int? { @saved.value.best(number)?.time() }

pub fn record(rally: Rally) {
  drive = Drive { number: rally.number, trails: rally.runs.map(run => run.trail()) }
  @saved.change(it => it.add(drive))
}

pub fn ghost_of(opponent: Opponent, number: RallyNumber) -> Ghost {
  if opponent is :rival(rival) { return Ghost.of(rival, number) }
  best = @saved.value.best(number) else return ghost_of(usual, number)
  Ghost { name: opponent.title(), trails: best.trails }
}
