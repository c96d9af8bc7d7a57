// The player's best drive of each rally that they've finished lately.
import json { Json }
import ./stage { RallyNumber }
import ./trail { Trail }

// A browser has only a few megabytes, and a trail takes about a kilobyte for every three seconds.
const most_rallies = 8
const longest_kept = 20 * 60 * 100

pub data Drive { number: RallyNumber, trails: List<Trail> } where trails.size == 3
pub Drive is Json

pub fn Drive.time(self) -> Int { Int(@trails[0].ticks) + @trails[1].ticks + @trails[2].ticks }

// The latest is first.
pub data Records { drives: List<Drive> = [] }
pub Records is Json

pub fn Records.best(self, number: RallyNumber) -> read Drive? {
  @drives.first_where(drive => drive.number == number)
}

pub fn Records.add(edit self, drive: Drive) {
  if drive.time() > longest_kept { return }
  if @best(drive.number) is some(best) and best.time() <= drive.time() { return }
  @drives.retain(other => other.number != drive.number)
  @drives.insert(0, drive)
  @drives.truncate(most_rallies)
}
