// What's kept between visits. A day's wind follows from its number, so the player's moves are
// enough to rebuild it.
import json { Json }
import ./day { Day }
import ./flight { Launch }
import ./round { DayNumber }

// The volcano has been puffing for this many seconds when the post office opens.
const opening_time = 420

// The pause after each flight that's replayed, so that none seems to have only just landed.
const pause = 300

pub type Stars = Int where 0 <= it <= 3

// `launches` are those of this try. `earlier_stars` are from the days before this one, and
// `best_stars` is the most that an earlier try of this day earned. `has_marks_and_tank` says that
// the launches were made with those. An older save's weren't, and it lacks the field, which is why
// the default is false. `is_called_off` says that the player called it a day after the launches.
pub data Logbook {
  day_number: DayNumber = 1,
  launches: List<Launch> = [],
  earlier_stars: Size = 0,
  best_stars: Stars = 0,
  has_marks_and_tank: Bool = false,
  is_called_off: Bool = false,
}

// Players' saves already have this name for the field, so it has to stay.
pub Logbook is Json { has_marks_and_tank as "is_strict" }

// The field speaks only of the launches. A try that has had none is an ordinary one, whatever its
// save says, since there's no flight that a mark or a tank could change.
fn Logbook.was_flown_without_marks_or_tank(self) -> Bool {
  not @launches.is_empty() and not @has_marks_and_tank
}

// A balloon that was in the air has landed by the time that this returns.
pub fn Logbook.replay(self) -> Day {
  claim result.round.number == @day_number
  claim not result.is_flying()

  // From Day 2, only a try that was begun without marks and a tank goes without them.
  claim result.round.has_marks_and_tank()
    == (@day_number >= 2 and (@has_marks_and_tank or @launches.is_empty()))

  // A try that the player ended comes back ended, and no other does.
  claim result.is_called_off == (@is_called_off and result.balloons_used() > 0)
  claim if @is_called_off and @launches.first() is some(first) {
    result.is_over() or not result.round.villages().has(first.address)
  }

  var today = if @was_flown_without_marks_or_tank() {
    Day.without_marks_or_tank(@day_number)
  } else {
    Day(@day_number)
  }

  today.advance(opening_time)
  spec fresh = today
  for i, launch in @launches {
    invariant today.round == fresh.round and not today.is_called_off
    invariant if i == 0 {
      identical(today, fresh)
    } else {
      today.balloons_used() > 0 or not fresh.can_release(@launches[0].address)
    }

    if today.release(launch) and today.aloft() is some(flight) {
      today.advance(flight.seen.seconds + pause)
    }
  }

  if @is_called_off { today.call_it_a_day() }
  today
}

// Call this after each release, and after calling it a day.
pub fn Logbook.with_moves_of(self, today: Day) -> Logbook {
  claim result.launches == today.launches()
    and result.has_marks_and_tank == today.round.has_marks_and_tank()
  claim result.is_called_off == today.is_called_off
  claim (result.day_number, result.earlier_stars, result.best_stars)
    == (@day_number, @earlier_stars, @best_stars)

  Logbook {
    ..self,
    launches: today.launches(),
    has_marks_and_tank: today.round.has_marks_and_tank(),
    is_called_off: today.is_called_off,
  }
}

// Whether this holds the same try as `today`, perhaps further on. A save doesn't say which try of
// the day it holds, so that has to be told from the moves.
pub fn Logbook.continues(self, today: Day) -> Bool {
  // No move can follow the end of a try, so whatever is saved after that counts as another.
  if today.is_over() { return false }

  // A try belongs to one day, though another day may begin with the same launches.
  if @day_number != today.round.number { return false }

  // A try only ever adds launches, so it can't have fewer than it had, or different ones.
  flown = today.launches()
  flown.size <= @launches.size and @launches[..flown.size] == flown
}

// A day counts once, for the best of its finished tries. `today` is the try that's being played.
fn Logbook.stars_today(self, today: Day) -> Stars {
  if today.is_over() { max(@best_stars, today.stars()) } else { @best_stars }
}

pub fn Logbook.total_stars(self, today: Day) -> Int {
  spec added = result - @earlier_stars
  claim added >= @best_stars and (if today.is_over() { added >= today.stars() })
  claim added == @best_stars or (today.is_over() and added == today.stars())

  // No day adds more than three.
  claim 0 <= added <= 3

  @earlier_stars + @stars_today(today)
}

// Calling it a day never lowers the total. The game never calls this, which is here for its proof.
fn Logbook.total_after_calling_it_a_day(self, today: Day) -> Int {
  claim result >= @total_stars(today)

  var ended = copy today
  ended.call_it_a_day()
  @with_moves_of(ended).total_stars(ended)
}

pub fn Logbook.for_another_try(self, today: Day) -> Logbook {
  claim result.day_number == @day_number and result.launches.is_empty()
  claim result.earlier_stars == @earlier_stars and not result.is_called_off
  claim result.earlier_stars + result.best_stars == @total_stars(today)

  // However the new try goes, no star is lost.
  claim every later: Day { result.total_stars(later) >= @total_stars(today) }

  Logbook { ..self, launches: [], best_stars: @stars_today(today), is_called_off: false }
}

pub fn Logbook.for_next_day(self, today: Day) -> Logbook {
  claim result.day_number == @day_number + 1 and result.launches.is_empty()
  claim result.earlier_stars == @total_stars(today) and result.best_stars == 0
  claim not result.is_called_off

  // However the new day goes, no star is lost.
  claim every later: Day { result.total_stars(later) >= @total_stars(today) }

  Logbook { day_number: @day_number + 1, earlier_stars: Size(@total_stars(today)) }
}
