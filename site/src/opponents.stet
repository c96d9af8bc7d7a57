// Who there is to chase: the rivals, and the player's own best drives, which the browser keeps.
import storage
import ./rules/class { RallyId }
import ./rules/ghost { Ghost, Opponent }
import ./rules/rally { Rally }
import ./rules/records { Drive, Records }

// A first rally has a few crashes in it, and the Vicar stays within reach despite them.
pub const usual = Opponent.rival(:vicar)

live saved = storage.slot("records", Records {})

pub fn best_time(id: RallyId) -> Int? { @saved.value.best(id)?.time() }

pub fn record(rally: Rally) {
  drive = Drive.of(rally)
  @saved.change(it => it.add(drive))
}

pub fn ghost_of(opponent: Opponent, id: RallyId) -> Ghost {
  if opponent is :rival(rival) { return Ghost.of(rival, id) }
  best = @saved.value.best(id) else return ghost_of(usual, id)
  Ghost { name: opponent.title(), trails: best.trails }
}
