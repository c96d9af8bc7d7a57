// Reads out the notes as the car goes along, through the translator.
import ./code { Code }
import ./compliment { Compliment }
import ./road { Road, start_line }
import ./survey { Note }

// This is in meters a second.
pub type Speed = Int where 0 <= it <= 100

// Even a crawling car hears of a bend this many meters before it, which is beyond the thinnest fog.
pub const least_notice = 55

// `said_at` is the meter where it was said, and `speed` is the one that it was timed from.
pub data Call { note: Note, compliment: Compliment, said_at: Int, speed: Speed }

// How many meters ahead the navigator reads: three seconds' driving, and a little for reading.
fn notice(speed: Speed) -> Int { max(least_notice, 20 + 3 * speed) }

pub type Navigator {
  pub readonly code: Code,
  pub readonly notes: List<Note>,
  pub readonly calls: List<Call>,
  pub readonly meter: Size,
  pub readonly speed: Speed,
}
  // The calls are the notes in road order, with none skipped or repeated.
  claim survey.are_in_road_order(@notes) and @calls.size <= @notes.size
  claim every i, call in @calls { call.note == @notes[i] }
  claim every call in @calls { call.compliment == @code.translate(call.note.feature) }
  // No call is late, and no note that's still unread is due.
  claim every call in @calls { is_in_good_time(call) }
  claim every i in @calls.size..@notes.size { @notes[i].start - @meter > notice(@speed) }

spec fn is_in_good_time(call: Call) -> Bool {
  meters_to_go = call.note.start - call.said_at
  meters_to_go >= 55 and meters_to_go > 3 * call.speed
}

pub fn Navigator.new(road: Road, code: Code) -> Navigator {
  claim result.notes == road.notes and result.code == code and result.meter == start_line
  claim result.speed == 0 and result.calls.is_empty()

  Navigator { code, notes: road.notes, calls: [], meter: start_line, speed: 0 }
}

// Tells the navigator where the car is now. It can't skip a meter, so no call can be overrun.
pub fn Navigator.follow(edit self, meter: Size, speed: Speed) {
  proved require meter <= @meter + 1
  claim @meter == meter and @speed == speed and @code == old @code and @notes == old @notes
  claim @calls.size >= old @calls.size and every i, call in old @calls { @calls[i] == call }

  // A call is made here, and isn't made before it's due.
  claim every i in old @calls.size..@calls.size {
    @calls[i].said_at == meter
      and @calls[i].speed == old @speed
      and @calls[i].note.start - meter <= max(55, 20 + 3 * speed)
  }

  while @calls.size < @notes.size {
    note = @notes[@calls.size]
    if note.start - meter > notice(speed) { break }
    @calls.push(Call {
      note,
      compliment: @code.translate(note.feature),
      said_at: meter,
      speed: @speed,
    })
  }

  @meter = meter
  @speed = speed
}

// The calls for what's ahead of the car or under it, with the nearest first.
pub fn Navigator.calls_to_come(self) -> List<Call> {
  // The driver is never in a bend, or near enough to see one, without its call on show.
  claim every note in @notes {
    if note.start - 55 <= @meter < note.end {
      any call in result { call.note == note }
    }
  }

  // Nothing is on show but calls that were made, and whose features aren't yet behind the car.
  claim every call in result { @calls.has(call) and @meter < call.note.end }
  claim every call in @calls { result.has(call) or call.note.end <= @meter }

  claim every later in 0..result.size {
    every earlier in 0..later { result[earlier].note.end <= result[later].note.start }
  }

  @calls.filter(call => call.note.end > @meter)
}
