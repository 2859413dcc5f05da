// The marks on mail that needs care, and what comes of not meeting one.
import ./balloon { Parachute, Settings }

pub type Care = fragile | urgent

pub type Mark = fragile(smallest: Parachute) | urgent(most_minutes: Int)

pub type Harm = broken | late

// The wind has no say in this, so the player can be told before the release.
pub fn harm(mark: Mark?, settings: Settings) -> Harm? {
  claim never panics
  claim (result == :broken) == (mark is some(:fragile(least)) and settings.parachute < least)
  claim (result == :late) == (mark is some(:urgent(most)) and settings.seconds() > 60 * most)

  match try mark {
    :fragile(smallest) if settings.parachute < smallest => :broken
    :urgent(most_minutes) if settings.minutes() > most_minutes => :late
    else => none
  }
}

// At least half of the ways meet the mark, and fewer than half would meet one that's any stricter.
pub spec fn Mark.is_strictest_for(self, care: Care, ways: [Settings]) -> Bool {
  match self {
    :fragile(smallest) => care == :fragile
      and 2 * ways.count(way => way.parachute >= smallest) >= ways.size
      and 2 * ways.count(way => way.parachute > smallest) < ways.size
    :urgent(minutes) => care == :urgent
      and 2 * ways.count(way => way.minutes() <= minutes) >= ways.size
      and 2 * ways.count(way => way.minutes() < minutes) < ways.size
  }
}

// `ways` are all the settings that take the parcel to its village.
pub fn mark_for(care: Care, ways: [Settings]) -> Mark {
  require not ways.is_empty()
  claim result.is_strictest_for(care, ways)

  match care {
    :fragile => :fragile(Parachute(ranked(ways.map(way => Int(way.parachute)), ways.size / 2)))
    :urgent => :urgent(ranked(ways.map(way => way.minutes()), (ways.size - 1) / 2))
  }
}

// The number that has `rank` others before it, when they're in order.
fn ranked(numbers: [Int], rank: Int) -> Int {
  require 0 <= rank < numbers.size
  claim numbers.has(result)
  claim numbers.count(it => it < result) <= rank < numbers.count(it => it <= result)
  claim numbers.count(it => it > result) < numbers.size - rank <= numbers.count(it => it >= result)

  in_order = numbers.sorted()
  found = in_order[rank]
  proof count_join(in_order[..rank], in_order[rank..], it => it < found)
  proof count_join(in_order[..rank], in_order[rank..], it => it >= found)
  proof count_join(in_order[..rank + 1], in_order[rank + 1..], it => it <= found)
  proof count_join(in_order[..rank + 1], in_order[rank + 1..], it => it > found)
  found
}
