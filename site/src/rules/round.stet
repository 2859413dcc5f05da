// A day's round: its wind, and the villages that are waiting for mail. It depends only on the day's
// number, so everyone gets the same Day 3.
import random { Rng }
import ./balloon { Settings, largest_size, lowest_release }
import ./villages { Village }
import ./weather { Air }
import ./wind { Sky, layer_count }

pub const orders_a_day = 5

// A village is only sent mail if this many settings would reach it, so that none needs a fluke.
const fewest_ways = 8

// About one sky in eight makes a full round, so running out of tries is all but impossible.
const most_tries = 400

// This seed was picked for giving a gentle first day.
const seed = 10

pub type DayNumber = Int where it >= 1

// `solution` is one way to make the delivery.
pub data Order { village: Village, solution: Settings }

// The wind and the solutions are what the player has to work out, so only the rules can read them.
pub type Round {
  pub readonly number: DayNumber,
  pub readonly air: Air,
  internal readonly sky: Sky,
  internal readonly orders: List<Order>,
}
  // The rings melt 300 m lower each day, from 2,700 m to 1,500 m, and then that starts over.
  claim @air.ring_top * wind.meters_per_layer == 2_700 - 300 * ((@number - 1) % 5)

  claim @sky.is_within_limits()

  // The mail is for five different villages.
  claim @orders.size == 5
  claim every village: Village { @orders.count(order => order.village == village) <= 1 }

  // Every delivery can be made.
  claim every order in @orders {
    villages.finder_of(balloon.fly(@sky, order.solution).end) == order.village
  }

internal fn Round.new(number: DayNumber) -> Round {
  claim result.number == number

  // Every day is dealt in the same way, from its own stream of seed 10.
  claim if deal(random.stream(10, number)) returns dealt { (result.sky, result.orders) == dealt }

  (sky, orders) = deal(random.stream(seed, number))
  Round { number, air: Air.all[(number - 1) % Air.all.size], sky, orders }
}

// This isn't told the day's number, so it can't treat one day differently from another.
fn deal(stream: Rng) -> (Sky, List<Order>) {
  claim result.0.is_within_limits()

  var rng = copy stream
  for _ in 0..most_tries {
    sky = weather.random_sky(edit rng)
    var orders = possible_orders(sky)
    if orders.size < orders_a_day { continue }
    rng.shuffle(edit orders)
    orders.truncate(orders_a_day)

    // The nearest village comes first, since a short flight is the safest way to begin.
    orders.sort_by(order => order.village.spot.squared_distance(balloon.post_office))
    return (sky, orders)
  }

  panic("no sky reaches enough villages")
}

pub fn Round.villages(self) -> List<Village> { @orders.map(order => order.village) }

fn finder_for(sky: Sky, settings: Settings) -> Village? {
  villages.finder_of(balloon.fly(sky, settings).end)
}

// Tries every setting, and gives each village the middle one of those that reach it.
fn possible_orders(sky: Sky) -> List<Order> {
  claim every order in result { finder_for(sky, order.solution) == order.village }
  claim every village: Village { result.count(order => order.village == village) <= 1 }

  var hits = List<Order>()
  for solution in every_setting() {
    invariant every hit in hits { finder_for(sky, hit.solution) == hit.village }

    if finder_for(sky, solution) is some(village) { hits.push(Order { village, solution }) }
  }

  var orders = List<Order>()
  for i, village in Village.all {
    invariant every other: Village {
      orders.count(order => order.village == other) <= (if Int(other) < i { 1 } else { 0 })
    }

    ways = hits.filter(hit => hit.village == village)
    if ways.size >= fewest_ways { orders.push(ways[ways.size / 2]) }
  }

  orders
}

pub fn every_setting() -> List<Settings> {
  var all = List<Settings>()
  for release in lowest_release..=layer_count {
    for lift in 1..=largest_size {
      for parachute in 1..=largest_size { all.push(Settings { lift, release, parachute }) }
    }
  }

  all
}
