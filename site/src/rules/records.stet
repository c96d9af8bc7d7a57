// The player's best drive of each rally that they've finished lately.
import json { Json }
import ./class { Class, RallyId, RallyNumber }
import ./rally { Rally }
import ./trail { Trail }

// A browser has only a few megabytes, and a trail takes about a kilobyte for every three seconds.
const most_rallies = 8
const longest_kept = 20 * 60 * 100

pub fn is_too_long(ticks: Int) -> Bool { ticks > longest_kept }

// A drive that was saved before there were classes is Club's.
pub data Drive { class: Class = :club, number: RallyNumber, trails: List<Trail> }
  where trails.size == 3

pub Drive is Json

pub fn Drive.of(rally: Rally) -> Drive {
  claim result.class == rally.id.class and result.number == rally.id.number

  trails = rally.runs.map(run => run.trail())
  Drive { class: rally.id.class, number: rally.id.number, trails }
}

pub fn Drive.id(self) -> RallyId { RallyId { class: @class, number: @number } }
pub fn Drive.time(self) -> Int { Int(@trails[0].ticks) + @trails[1].ticks + @trails[2].ticks }

// The latest is first.
pub data Records { drives: List<Drive> = [] }
pub Records is Json

pub fn Records.best(self, id: RallyId) -> read Drive? {
  // A drive of one class is never offered as a best in the other.
  claim if result is some(drive) { drive.class == id.class and drive.number == id.number }

  @drives.first_where(drive => drive.id() == id)
}

pub fn Records.add(edit self, drive: Drive) {
  // A drive is kept if it's the first or the fastest, and is within 20 minutes.
  spec earlier = (old @drives).first_where(other => other.id() == drive.id())
  spec is_record = drive.time() <= 120_000
    and if earlier is some(best) { drive.time() < best.time() }
  claim if is_record { identical(@drives[0], drive) }

  // A best that wasn't beaten becomes the latest too, so it's the last to make way.
  claim if not is_record {
    if earlier is some(best) { identical(@drives[0], best) } else { identical(self, old self) }
  }

  // The other rallies' records stay as they were, except that only the latest seven have room.
  spec others = (old @drives).filter(other => other.id() != drive.id())
  claim if is_record or earlier is not none {
    identical(@drives[1..], others[..min(others.size, 7)])
  }

  standing = copy @best(drive.id())
  is_beaten = standing.map(it => drive.time() < it.time()) else true
  kept = if is_beaten and not is_too_long(drive.time()) { drive } else { standing else return }
  @drives.retain(other => other.id() != drive.id())
  @drives.insert(0, kept)
  @drives.truncate(most_rallies)
}

// Leaves just those that would still be among the eight, if all of `newer` had been added since.
pub fn Records.make_way_for(edit self, newer: Records) {
  spec others = (old @drives).filter(drive => newer.best(drive.id()) is none)
  claim identical(@drives, others[..min(others.size, max(8 - newer.drives.size, 0))])

  @drives.retain(drive => newer.best(drive.id()) is none)
  @drives.truncate(max(most_rallies - newer.drives.size, 0))
}
