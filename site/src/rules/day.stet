// One try at a day's round. Trying the same day again makes a new `Day`, and it's the logbook that
// remembers the earlier tries.
//
// A try keeps only a clock, the balloons that have been released and whether the player has called
// it a day. The chart, the deliveries and the gas are worked out from those.
import ./balloon { Lift, Settings }
import ./chart { Chart, Reading }
import ./flight { Aloft, Flight, Launch }
import ./forecast { Forecast }
import ./marks { Harm }
import ./rings
import ./round { DayNumber, Order, Round }
import ./track { Sighting, Track }
import ./villages { Village }
import ./wind { Layer, layer_count }

pub const balloons_a_day = 8

// The clock starts as the first ring leaves the crater. The tracks say where things are going to
// be, so they're private.
pub type Day {
  pub readonly round: Round,
  ring: Track,
  pub readonly now: Size,
  flights: List<Flight>,
  pub readonly is_called_off: Bool = false,
}
  // The wind stays fixed for the day, and nothing that has happened is undone.
  claim every method {
    @round == old @round and @ring == old @ring and @now >= old @now
  }
  claim every method {
    every i, flight in old @flights { @flights.get(i) == flight }
  }

  // A try that's over stays over, and keeps its stars.
  claim every method {
    if old @is_over() { @is_over() and @stars() == old @stars() }
  }

  // Once the player has called it a day, no balloon is up and no other ever goes.
  claim if @is_called_off {
    not @flights.is_empty() and (every flight in @flights { is_down(flight, @now) })
  }
  claim every method {
    if old @is_called_off { @is_called_off and @flights == old @flights }
  }

  // Steam rings and balloons feel the same wind.
  claim track.rides_the_wind(@ring, @round.sky, rings.crater)
  claim rings.rises_from_crater(@ring, @round.air.ring_top)
  claim every flight in @flights {
    track.rides_the_wind(flight.track, @round.sky, balloon.post_office)
      and balloon.goes_up_and_down(flight.track, flight.launch.settings.release)
  }

  // A parcel bears the mark that's on its envelope.
  claim every flight in @flights { flight.mark == @round.mark_on(flight.launch.address) }

  // No more gas is used than the tank held.
  claim if @round.tank is some(tank) { gas_used(@flights) <= tank }

  // No more than eight balloons fly, and only one at a time.
  claim @flights.size <= 8
  claim every later, flight in @flights {
    flight.released_at <= @now
      and (every earlier in 0..later { is_down(@flights[earlier], flight.released_at) })
  }

spec fn gas_used(flights: [Flight]) -> Int { flights.sum(flight => flight.launch.settings.lift) }

spec fn is_down(flight: Flight, now: Int) -> Bool {
  flight.released_at + flight.track.seconds <= now
}

// A parcel that's addressed to the village has come down unspoiled, and that village picked it up.
spec fn has_had_mail(village: Village, flights: [Flight], now: Int) -> Bool {
  any flight in flights {
    flight.launch.address == village
      and is_down(flight, now)
      and villages.finder_of(flight.track.end) == village
      and marks.harm(flight.mark, flight.launch.settings) is none
  }
}

// A new try of the game that everyone plays, which has marks and a tank from Day 2.
internal fn Day.new(number: DayNumber) -> Day {
  claim result.round.number == number and result.flights.is_empty() and result.now == 0
  claim result.round.has_marks_and_tank() == (number >= 2)

  begin(Round(number))
}

// The start of an older save's try, which was begun before there were marks and a tank.
internal fn Day.without_marks_or_tank(number: DayNumber) -> Day {
  claim result.round.number == number and result.flights.is_empty() and result.now == 0
  claim not result.round.has_marks_and_tank()

  begin(Round.without_marks_or_tank(number))
}

fn begin(take dealt: Round) -> Day {
  claim result.round == dealt and result.flights.is_empty() and result.now == 0

  Day { ring: rings.ring_track(dealt.sky, dealt.air.ring_top), round: dealt, now: 0, flights: [] }
}

pub fn Day.advance(edit self, seconds: Size) {
  claim @now == old @now + seconds and @flights == old @flights

  @now += seconds
}

// Returns false, and does nothing, if this isn't a launch that can be made now.
pub fn Day.release(edit self, launch: Launch) -> Bool {
  claim result == (old @can_release(launch.address) and old @has_gas_for(launch.settings.lift))
  claim if not result { identical(self, old self) }
  claim if result {
    @flights.size == old @flights.size + 1
      and @flights[@flights.size - 1].launch == launch
      and @flights[@flights.size - 1].released_at == @now
      and @flights[@flights.size - 1].track == balloon.fly(@round.sky, launch.settings)
  }

  // Its gas is used at once.
  claim if result and old @gas_left() is some(gas) { @gas_left() == gas - launch.settings.lift }

  // The parcel comes down inside the square that the player was shown.
  claim if result {
    (old self).forecast(launch.settings).covers(@flights[@flights.size - 1].track.end)
  }

  // A chart that's sure warns just when the parcel goes astray, and names the village that gets it.
  claim if result and (old self).forecast(launch.settings).margin == 0 {
    every village: Village {
      ((old self).forecast(launch.settings).wrong_village(launch.address) == village)
        == (@flights[@flights.size - 1].outcome() == :astray(village))
    }
  }

  // A parcel that reaches its village is spoiled just when the player could be warned of it.
  claim if result and villages.finder_of(@flights[@flights.size - 1].track.end) == launch.address {
    @flights[@flights.size - 1].outcome()
      == (if (old self).risk(launch) is some(harm) { :spoiled(harm) } else { :delivered })
  }

  if not @can_release(launch.address) or not @has_gas_for(launch.settings.lift) { return false }
  proof forecast.forecast_holds(@chart(), @round.sky, launch.settings)
  flown = balloon.fly(@round.sky, launch.settings)
  mark = @round.mark_on(launch.address)
  @flights.push(Flight { launch, mark, track: flown, released_at: @now })
  true
}

// Ends a try that has had a release. A balloon that's up lands at once, as it does at a reload.
// The try may be over already, since a replay lands even its last possible flight before this.
pub fn Day.call_it_a_day(edit self) {
  claim @flights == old @flights
  claim if @flights.is_empty() { identical(self, old self) } else { @is_called_off and @is_over() }

  // No delivery is lost by it, and with no balloon up, none is gained.
  claim every village: Village {
    if (old self).is_served(village) { @is_served(village) }
  }

  claim if not old @is_flying() { @now == old @now and @stars() == old @stars() }

  latest = @flights.last() else return
  @now = Size(max(latest.lands_at(), @now))
  @is_called_off = true
}

pub fn Day.is_under_way(self) -> Bool {
  claim result == (@flights.size >= 1 and not @is_over())

  not @flights.is_empty() and not @is_over()
}

// Whether a balloon could go to this address now, with the least lift if need be.
pub fn Day.can_release(self, address: Village) -> Bool {
  claim never panics
  claim result
    == (@flights.size < 8
      and not @is_called_off
      and @round.tank != gas_used(@flights)
      and (every flight in @flights { is_down(flight, @now) })
      and (any order in @round.orders { order.village == address })
      and not has_had_mail(address, @flights, @now))

  if @is_called_off { return false }
  not @is_flying() and @balloons_left() > 0 and @has_gas_for(1) and @waiting().has(address)
}

// In kilograms, or none if the day has no tank.
pub fn Day.gas_left(self) -> Int? {
  claim never panics
  claim (result is none) == (@round.tank is none)
  claim if result is some(gas) { gas >= 0 and @round.tank == gas + gas_used(@flights) }

  (try @round.tank) - @flights.sum(flight => flight.launch.settings.lift)
}

pub fn Day.has_gas_for(self, lift: Lift) -> Bool {
  claim result == (if @round.tank is some(tank) { gas_used(@flights) + lift <= tank })

  gas = @gas_left() else return true
  lift <= gas
}

// What would spoil this parcel, if it reached its village.
pub fn Day.risk(self, launch: Launch) -> Harm? {
  marks.harm(@round.mark_on(launch.address), launch.settings)
}

pub fn Day.balloons_left(self) -> Int { balloons_a_day - @flights.size }

pub fn Day.balloons_used(self) -> Size { @flights.size }

pub fn Day.launches(self) -> List<Launch> { @flights.map(flight => flight.launch) }

pub fn Day.is_flying(self) -> Bool {
  claim never panics
  claim result == (any flight in @flights { not is_down(flight, @now) })

  @flights.any(flight => flight.lands_at() > @now)
}

// Every later ring follows the first, so this is all that any of them has shown.
pub fn Day.first_ring(self) -> Sighting {
  claim result.is_seen_of(@ring, @now)

  @ring.seen_after(@now)
}

pub fn Day.aloft(self) -> Aloft? {
  claim (result is not none) == @is_flying()
  claim if result is some(aloft) {
    any flight in @flights {
      not is_down(flight, @now)
        and (aloft.launch, aloft.released_at) == (flight.launch, flight.released_at)
        and aloft.seen.is_seen_of(flight.track, @now - flight.released_at)
    }
  }

  flight = try @flights.first_where(it => it.lands_at() > @now)
  Aloft {
    launch: flight.launch,
    seen: flight.track.seen_after(@now - flight.released_at),
    released_at: flight.released_at,
  }
}

pub fn Day.landed(self) -> List<Flight> {
  // Where a parcel comes down isn't told until it has.
  claim result == @flights.filter(flight => is_down(flight, @now))

  @flights.filter(flight => flight.lands_at() <= @now)
}

pub fn Day.is_served(self, village: Village) -> Bool {
  claim result == has_had_mail(village, @flights, @now)

  @flights.any(flight => {
    flight.launch.address == village
      and flight.lands_at() <= @now
      and flight.outcome() == :delivered
  })
}

// The villages whose mail hasn't come yet.
pub fn Day.waiting(self) -> List<Village> {
  claim every village: Village {
    result.has(village)
      == ((any order in @round.orders { order.village == village })
        and not has_had_mail(village, @flights, @now))
  }

  @round.villages().filter(village => not @is_served(village))
}

pub fn Day.served_count(self) -> Size { @round.orders.count(order => @is_served(order.village)) }

pub fn Day.is_over(self) -> Bool {
  claim never panics
  claim result
    == ((every flight in @flights { is_down(flight, @now) })
      and (@flights.size == 8
        or @is_called_off
        or @round.tank == gas_used(@flights)
        or (every order in @round.orders { has_had_mail(order.village, @flights, @now) })))

  // The player is never left with nothing to wait for and nothing to send.
  claim result
    or @is_flying()
    or (@has_gas_for(1) and (any village: Village { @can_release(village) }))

  if @is_called_off { return true }
  not @is_flying() and (@balloons_left() == 0 or @gas_left() == 0 or @waiting().is_empty())
}

// Whether an empty tank, and not the player, ended the try with mail still waiting.
pub fn Day.ran_out_of_gas(self) -> Bool {
  claim result
    == (@is_over()
      and not @is_called_off
      and @round.tank == gas_used(@flights)
      and (any order in @round.orders { not has_had_mail(order.village, @flights, @now) }))

  @is_over() and not @is_called_off and @gas_left() == 0 and not @waiting().is_empty()
}

// A way to make each delivery that was missed.
pub fn Day.hints(self) -> List<Order> {
  // No solution is given away while there's a balloon left to try it with.
  claim if not @is_over() { result.is_empty() }
  claim every hint in result {
    villages.finder_of(balloon.fly(@round.sky, hint.solution).end) == hint.village
      and @risk(Launch { address: hint.village, settings: hint.solution }) is none
  }

  // With a tank, no setting could deliver the parcel unspoiled on less lift.
  claim if @round.has_marks_and_tank() {
    every hint in result { hint.uses_least_lift(@round.sky) }
  }

  claim if @is_over() {
    result == @round.orders.filter(order => not has_had_mail(order.village, @flights, @now))
  }

  if not @is_over() { return [] }
  @round.orders.filter(order => not @is_served(order.village))
}

pub fn Day.stars(self) -> Int {
  spec served = @round.orders.count(order => has_had_mail(order.village, @flights, @now))
  claim 0 <= result <= 3
  claim (result >= 1) == (served >= 3) and (result >= 2) == (served == 5)
  claim (result == 3) == (served == 5 and @flights.size - served <= 1)

  stars_for(@served_count(), @flights.size)
}

table stars_for(served: Size, balloons_used: Size) -> Int {
  5     | 0..=6 => 3
  5     | _     => 2
  3..=4 | _     => 1
  _     | _     => 0
}

// Every day can earn three stars. The game never calls this, which is here for its proof.
fn played_perfectly(fresh: Day) -> Day {
  require fresh.flights.is_empty()
  claim result.round == fresh.round and result.is_over() and result.stars() == 3

  var today = copy fresh
  for i, order in fresh.round.orders {
    invariant today.round == fresh.round and today.flights.size == i and not today.is_flying()
    invariant not today.is_called_off
    invariant every j, flight in today.flights {
      flight.launch == Launch {
        address: fresh.round.orders[j].village,
        settings: fresh.round.orders[j].solution,
      } and flight.track == balloon.fly(fresh.round.sky, fresh.round.orders[j].solution)
    }

    invariant gas_used(today.flights) == fresh.round.orders[..i].sum(it => it.solution.lift)

    proof fresh.round.comes_once(i)
    prove not has_had_mail(order.village, today.flights, today.now)
    prove today.has_gas_for(order.solution.lift)
    prove today.can_release(order.village)
    _ = today.release(Launch { address: order.village, settings: order.solution })
    today.advance(balloon.fly(fresh.round.sky, order.solution).seconds)
  }

  prove every j, order in fresh.round.orders {
    today.flights[j].launch.address == order.village
      and has_had_mail(order.village, today.flights, today.now)
  }

  today
}

pub fn Day.chart(self) -> Chart {
  claim never panics
  claim result.is_true_of(@round.sky)
  claim every layer: Layer { result.readings[layer] == @reading(layer) }

  var readings: [Reading?; layer_count] = [none; layer_count]
  for layer in 0..layer_count { readings[layer] = @reading(layer) }
  Chart { readings }
}

spec fn has_risen_through(journey: Track, layer: Int, started_at: Int, now: Int) -> Bool {
  any stretch in journey.stretches {
    stretch.leg.from_level() == layer
      and stretch.leg.to_level() == layer + 1
      and started_at + stretch.ends_at <= now
  }
}

fn Day.reading(self, layer: Layer) -> Reading? {
  claim never panics

  // A layer is on the chart just when a ring or a balloon has risen right through it.
  spec balloons =
    @flights.count(flight => has_risen_through(flight.track, layer, flight.released_at, @now))
  claim (result is not none) == (has_risen_through(@ring, layer, 0, @now) or balloons > 0)
  claim if result is some(reading) {
    reading.flights == balloons
      and reading.error == (if balloons == 0 { 7 } else { max(3 - balloons, 0) })
      and chart.is_near(reading.wind, @round.sky.winds[layer], reading.error)
  }

  // It never gives away a height that's beyond the reach of the rings and of every balloon.
  claim if result is not none {
    rings.crater_level <= layer < @round.air.ring_top
      or (any flight in @flights { layer < flight.launch.settings.release })
  }

  // A flight that's over has measured every layer below its release.
  claim every flight in @flights {
    if is_down(flight, @now) and layer < flight.launch.settings.release {
      has_risen_through(flight.track, layer, flight.released_at, @now)
    }
  }

  flights = @flights.count(flight => flight.has_climbed(layer, @now))
  if flights == 0 and not @ring.has_climbed(layer, @now) { return none }
  chart.measure(@round.sky.winds[layer], flights)
}

pub fn Day.forecast(self, settings: Settings) -> Forecast {
  claim never panics

  // The route rides the chart's wind, and a calm where the chart is blank.
  claim track.rides_the_wind(result.track, @chart().guess(), balloon.post_office)
  claim balloon.goes_up_and_down(result.track, settings.release)

  // The square is just as wide as the errors on today's chart add up to.
  spec known = @chart()
  claim result.margin
    == result.track.stretches.sum(it => known.error(it.leg.layer) * it.leg.seconds)

  forecast.forecast(@chart(), settings)
}
