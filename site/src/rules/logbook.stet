// What's kept between visits. A day's wind follows from its number, so its launches are enough to
// rebuild it.
import json { Json }
import ./day { Day }
import ./flight { Launch }
import ./round { DayNumber }

// The volcano has been puffing for this many seconds when the post office opens.
const opening_time = 420

// The pause after each flight that's replayed, so that none seems to have only just landed.
const pause = 300

pub data Logbook { day_number: DayNumber = 1, launches: List<Launch> = [], earlier_stars: Size = 0 }
pub Logbook is Json

// A balloon that was in the air has landed by the time that this returns.
pub fn Logbook.replay(self) -> Day {
  claim result.round.number == @day_number
  claim not result.is_flying()

  var today = Day(@day_number)
  today.advance(opening_time)
  for launch in @launches {
    if today.release(launch) and today.aloft() is some(flight) {
      today.advance(flight.seen.seconds + pause)
    }
  }

  today
}
