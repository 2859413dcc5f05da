// A day's round: its wind, and the villages that are waiting for mail. It depends only on the day's
// number, so everyone gets the same Day 3.
import random { Rng }
import ./balloon { Settings, largest_size, lowest_release }
import ./goods
import ./marks { Care, Mark }
import ./villages { Village }
import ./weather { Air }
import ./wind { Sky, layer_count }

pub const orders_a_day = 5

// A village is only sent mail if this many settings would reach it, so that none needs a fluke.
const fewest_ways = 8

// About one sky in eight makes a full round, so running out of tries is all but impossible.
const most_tries = 400

// This seed was picked for giving a gentle first day.
const seed = 10

pub type DayNumber = Int where it >= 1

// `solution` is one way to make the delivery.
pub data Order { village: Village, solution: Settings, mark: Mark? = none }

// These settings take the parcel to its village unspoiled.
pub spec fn Order.is_met_by(self, sky: Sky, settings: Settings) -> Bool {
  villages.finder_of(balloon.fly(sky, settings).end) == @village
    and marks.harm(@mark, settings) is none
}

pub spec fn Order.uses_least_lift(self, sky: Sky) -> Bool {
  every other: Settings {
    if @is_met_by(sky, other) { other.lift >= @solution.lift }
  }
}

// Mail has a mark just when it needs care, and the limit comes from all that reaches its village.
spec fn Order.is_marked_for(self, care: Care?, sky: Sky) -> Bool {
  (@mark is none) == (care is none)
    and (if @mark is some(mark) and care is some(kind) {
      mark.is_strictest_for(kind, ways_to(@village, sky))
    })
}

// The wind and the solutions are what the player has to work out, so only the rules can read them.
// `tank` is in kilograms of gas.
pub type Round {
  pub readonly number: DayNumber,
  pub readonly air: Air,
  internal readonly sky: Sky,
  internal readonly orders: List<Order>,
  pub readonly tank: Int? = none,
}
  // The rings melt 300 m lower each day, from 2,700 m to 1,500 m, and then that starts over.
  claim @air.ring_top * wind.meters_per_layer == 2_700 - 300 * ((@number - 1) % 5)

  claim @sky.is_within_limits()

  // The mail is for five different villages.
  claim @orders.size == 5
  claim every village: Village { @orders.count(order => order.village == village) <= 1 }

  // Every delivery can be made, unspoiled.
  claim every order in @orders { order.is_met_by(@sky, order.solution) }

  // Marks come with a tank, and Day 1 has neither.
  claim if @number == 1 { not @has_marks_and_tank() }
  claim every i, order in @orders {
    order.is_marked_for(
      if @has_marks_and_tank() { goods.packed_on(@number, i).care } else { none },
      @sky,
    )
  }

  // A tank holds the least lift that delivers each parcel unspoiled, and a spare.
  claim if @tank is some(tank) {
    (every order in @orders { order.uses_least_lift(@sky) })
      and tank == @orders.sum(order => order.solution.lift) + max(30 - 2 * (@number - 2), 8)
  }

// The round that everyone plays, which has marks and a tank from Day 2.
internal fn Round.new(number: DayNumber) -> Round {
  claim result.number == number and result.has_marks_and_tank() == (number >= 2)

  // Its wind and its villages are the ones that were dealt.
  claim if deal(random.stream(10, number)) returns dealt {
    result.sky == dealt.0
      and (every i, order in dealt.1 { result.orders[i].village == order.village })
  }

  Round.without_marks_or_tank(number).with_marks_and_tank()
}

// The round as it's dealt, which is how an older save's try goes on with it.
internal fn Round.without_marks_or_tank(number: DayNumber) -> Round {
  claim result.number == number and not result.has_marks_and_tank()

  // Every day is dealt in the same way, from its own stream of seed 10.
  claim if deal(random.stream(10, number)) returns dealt { (result.sky, result.orders) == dealt }

  (sky, orders) = deal(random.stream(seed, number))
  Round { number, air: Air.all[(number - 1) % Air.all.size], sky, orders }
}

// This isn't told the day's number, so it can't treat one day differently from another.
fn deal(stream: Rng) -> (Sky, List<Order>) {
  claim result.0.is_within_limits() and result.1.size == 5
  claim every village: Village { result.1.count(order => order.village == village) <= 1 }
  claim every order in result.1 {
    finder_for(result.0, order.solution) == order.village and order.mark is none
  }

  var rng = copy stream
  for _ in 0..most_tries {
    sky = weather.random_sky(edit rng)
    var orders = possible_orders(sky)
    if orders.size < orders_a_day { continue }
    rng.shuffle(edit orders)
    orders.truncate(orders_a_day)

    // The nearest village comes first, since a short flight is the safest way to begin.
    orders.sort_by(order => order.village.spot.squared_distance(balloon.post_office))
    return (sky, orders)
  }

  panic("no sky reaches enough villages")
}

// The same round with its marks and its tank, unless it's Day 1's.
internal fn Round.with_marks_and_tank(self) -> Round {
  claim result.has_marks_and_tank() == (@number != 1)
  claim (result.number, result.air, result.sky) == (@number, @air, @sky)
  claim every i, order in @orders { result.orders[i].village == order.village }
  claim if @number == 1 { result == self }

  if @number == 1 { return self }
  orders = List.filled_by(orders_a_day, i => {
    marked_order(@orders[i].village, goods.packed_on(@number, i).care, @sky)
  })

  Round { ..self, orders, tank: orders.sum(order => order.solution.lift) + spare_gas(@number) }
}

fn spare_gas(number: DayNumber) -> Int {
  if number < 13 { 30 - 2 * (number - 2) } else { 8 }
}

// An order with any mark that its goods need, and a solution that meets it on the least lift.
fn marked_order(village: Village, care: Care?, sky: Sky) -> Order {
  claim result.village == village and result.is_marked_for(care, sky)
  claim result.is_met_by(sky, result.solution) and result.uses_least_lift(sky)

  ways = ways_to(village, sky)
  mark = care.map(kind => marks.mark_for(kind, ways))
  unspoiled = ways.filter(way => marks.harm(mark, way) is none)
  solution = unspoiled.min_by(way => way.lift) else panic("half of the ways meet the mark")
  Order { village, solution, mark }
}

fn ways_to(village: Village, sky: Sky) -> List<Settings> {
  claim every settings: Settings {
    result.count(it => it == settings) == Int(finder_for(sky, settings) == village)
  }

  every_setting().filter(settings => finder_for(sky, settings) == village)
}

// A round has both or neither.
pub fn Round.has_marks_and_tank(self) -> Bool {
  // Other claims are worded with this function, so this one holds it to its meaning.
  claim result == (@tank is not none)

  @tank is not none
}

pub fn Round.villages(self) -> List<Village> { @orders.map(order => order.village) }

pub proof fn Round.comes_once(self, index: Int) {
  require 0 <= index < @orders.size
  claim every earlier in 0..index { @orders[earlier].village != @orders[index].village }
}

pub fn Round.mark_on(self, address: Village) -> Mark? {
  claim every order in @orders {
    if order.village == address { result == order.mark }
  }

  (try @orders.first_where(order => order.village == address)).mark
}

fn finder_for(sky: Sky, settings: Settings) -> Village? {
  villages.finder_of(balloon.fly(sky, settings).end)
}

// Tries every setting, and gives each village the middle one of those that reach it.
fn possible_orders(sky: Sky) -> List<Order> {
  claim every order in result {
    finder_for(sky, order.solution) == order.village and order.mark is none
  }

  claim every village: Village { result.count(order => order.village == village) <= 1 }

  var hits = List<Order>()
  for solution in every_setting() {
    invariant every hit in hits {
      finder_for(sky, hit.solution) == hit.village and hit.mark is none
    }

    if finder_for(sky, solution) is some(village) { hits.push(Order { village, solution }) }
  }

  var orders = List<Order>()
  for i, village in Village.all {
    invariant every other: Village {
      orders.count(order => order.village == other) <= (if Int(other) < i { 1 } else { 0 })
    }

    ways = hits.filter(hit => hit.village == village)
    if ways.size >= fewest_ways { orders.push(ways[ways.size / 2]) }
  }

  orders
}

pub fn every_setting() -> List<Settings> {
  claim every settings: Settings { result.count(it => it == settings) == 1 }

  var all = List<Settings>()
  for release in lowest_release..=layer_count {
    invariant is_listed_up_to(all, release, 1, 1)

    for lift in 1..=largest_size {
      // The prover can do without this one, but a reader would look for it.
      invariant is_listed_up_to(all, release, lift, 1)

      for parachute in 1..=largest_size {
        invariant is_listed_up_to(all, release, lift, parachute)

        all.push(Settings { lift, release, parachute })
      }
    }
  }

  all
}

// Each setting that comes before these three numbers is listed once, and no other is.
spec fn is_listed_up_to(listed: [Settings], release: Int, lift: Int, parachute: Int) -> Bool {
  every settings: Settings {
    listed.count(it => it == settings) == Int(
      100 * settings.release + 10 * settings.lift + settings.parachute
        < 100 * release + 10 * lift + parachute
    )
  }
}
