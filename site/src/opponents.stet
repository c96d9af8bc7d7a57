// Who there is to chase: the rivals, and the player's own best drives, which the browser keeps.
import storage
import ./rules/class { RallyId }
import ./rules/ghost { Ghost, Opponent }
import ./rules/rally { Rally }
import ./rules/records { Drive, Records }

// A first rally has a few crashes in it, and the Vicar stays within reach despite them.
pub const usual = Opponent.rival(:vicar)

// This area outlasts a killed browser, as the saved rally that a best takes the place of does.
live bests = storage.slot("records", Records {}, area: :unsent)

// Earlier versions kept the records in the usual area. There may not be room for two copies of them
// all, so each stays there until its rally is finished again, or it has to make way.
live older_bests = storage.slot("records", Records {})

fn best_of(id: RallyId) -> Drive? {
  if @bests.value.best(id) is some(best) { best } else { @older_bests.value.best(id) }
}

pub fn best_time(id: RallyId) -> Int? { best_of(id)?.time() }

// Returns false if the browser couldn't store the records.
pub fn record(rally: Rally) -> Bool {
  drive = Drive.of(rally)
  older_best = copy @older_bests.value.best(rally.id)
  @bests.change(it => {
    if older_best is some(best) { it.add(best) }
    it.add(drive)
  })

  if @bests.has_failed { return false }

  newer = @bests.value
  @older_bests.change(it => it.make_way_for(newer))
  true
}

pub fn ghost_of(opponent: Opponent, id: RallyId) -> Ghost {
  if opponent is :rival(rival) { return Ghost.of(rival, id) }
  best = best_of(id) else return ghost_of(usual, id)
  Ghost { name: opponent.title(), trails: best.trails }
}
