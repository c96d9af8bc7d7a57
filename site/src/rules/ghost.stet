// Someone to chase through a rally.
import ./class { RallyId }
import ./rival { Rival }
import ./run
import ./stage { Leg, Stage }
import ./trail { Trail }

pub type Opponent = rival(Rival) | own_best

pub fn Opponent.title(self) -> Str {
  if self is :rival(rival) { rival.title } else { "Your best" }
}

// There's a trail for each stage, in order.
pub data Ghost { name: Text, trails: List<Trail> }

pub fn Ghost.of(rival: Rival, id: RallyId) -> Ghost {
  code = stage.code_of(id)
  Ghost { name: rival.title, trails: Leg.all.map(leg => run.trail_of(rival, Stage(id, leg), code)) }
}

pub fn Ghost.trail(self, leg: Leg) -> read Trail { @trails[Int(leg)] }
pub fn Ghost.time(self) -> Int { @trails.sum(trail => Int(trail.ticks)) }
