// Behind the title, a car drives itself along a rally in which hair means left.
import ./rules/car { Controls, ticks_a_second }
import ./rules/class { club }
import ./rules/ghost { Ghost }
import ./rules/rally { Rally }
import ./rules/rival { Rival }
import ./rules/run { Run }
import ./rules/trail { Trail }

const driver = Rival.baron

pub fn controls(run: Run) -> Controls { driver.controls(run.car, run.stage.road) }

// It's already under way, so that there's a compliment to read at once.
pub fn under_way() -> Rally {
  var rally = Rally(club(30))
  for _ in 0..6 * ticks_a_second {
    hands = controls(rally.run())
    rally.tick(hands)
  }

  rally
}

// The ghost makes the same drive with a head start, so it's always just in sight.
pub fn ghost(rally: Rally) -> Ghost {
  trail = run.trail_of(driver, rally.run().stage, rally.code)
  Ghost { name: driver.title, trails: [Trail { ..trail, poses: trail.poses[3..] }] }
}
