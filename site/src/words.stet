// Puts the game's numbers into words.
import ./rules/balloon { Settings }
import ./rules/chart { Reading }
import ./rules/day { Day }
import ./rules/flight { Flight, Launch }
import ./rules/forecast { Forecast }
import ./rules/marks { Harm, Mark }
import ./rules/villages { Village }
import ./picture/camera
import ./picture/terrain
import ./rules/wind { Level, Spot, meters_per_layer }

const compass_points = [
  "N", "NNE", "NE", "ENE", "E", "ESE", "SE", "SSE", "S", "SSW", "SW", "WSW", "W", "WNW", "NW",
  "NNW",
]

// Degrees clockwise from north.
pub fn bearing(east: Int, north: Int) -> F64 {
  F64(east).atan2(F64(north)).to_degrees().floor_mod(360.0)
}

pub fn compass_point(east: Int, north: Int) -> Str {
  compass_points[(bearing(east, north) / 22.5).round().to_int_clamped(0, 16) % 16]
}

// A line can't break at the space between the number and its unit.
pub fn amount(number: Int, unit: Str) -> Text { "{number.with_commas()}\u{a0}{unit}" }

pub fn height(level: Level) -> Text { amount(level * meters_per_layer, "m") }

pub fn settings(chosen: Settings) -> Text {
  "{height(chosen.release)} · {amount(chosen.lift, "kg")} · {amount(chosen.parachute, "m²")}"
}

// A speed that was judged from the rings doesn't deserve a decimal place.
pub fn wind_speed(reading: Reading) -> Text {
  speed = F64(reading.wind.east).hypot(F64(reading.wind.north)) / 10.0
  if reading.flights == 0 { "~{speed.to_fixed(0)} m/s" } else { "{speed.to_fixed(1)} m/s" }
}

pub fn source(reading: Reading) -> Text {
  if reading.flights == 0 { "rings" } else { reading.flights.with_noun("flight", "flights") }
}

// A length in tenths of a meter, rounded up to 10 m. So a miss never reads as being within range.
pub fn length(tenths: F64) -> Text { amount((tenths / 100.0).ceil().to_int_clamped() * 10, "m") }

// As in "530 m NE of Ashby".
pub fn whereabouts(spot: Spot, village: Village) -> Text {
  (east, north) = (spot.east - village.spot.east, spot.north - village.spot.north)
  "{length(F64(east).hypot(F64(north)))} {compass_point(east, north)} of {village.title}"
}

pub fn outlook(expected: Forecast, village: Village) -> Text {
  if expected.is_hopeless() {
    return "It could land anywhere. Too much of its route is uncharted."
  }

  place = whereabouts(expected.track.end, village)
  note = if expected.margin == 0 {
    "The chart is sure that it will land {place}."
  } else {
    "The chart says {place}, give or take {length(F64(expected.margin))} each way."
  }

  finder = expected.wrong_village(village) else return note
  "{note} {finder.title} would get it there."
}

pub table care(mark: Mark) -> Str {
  :fragile(_) => "Fragile"
  :urgent(_)  => "Urgent"
}

pub fn limit(mark: Mark) -> Text {
  match mark {
    :fragile(smallest) => "{care(mark)}: {amount(smallest, "m²")} or more"
    :urgent(most_minutes) => "{care(mark)}: {amount(most_minutes, "min")}"
  }
}

// What the settings would mean for a marked parcel. It's empty for a fragile one that's safe.
pub fn caution(mark: Mark, chosen: Settings, risk: Harm?) -> Text {
  takes = "Takes {amount(chosen.minutes(), "min")}."
  match risk {
    some(:broken) => "It would break."
    some(:late) => "{takes} It would be late."
    none => if mark is :urgent(_) { takes } else { "" }
  }
}

pub fn report(flight: Flight) -> Text {
  (landing, address) = (flight.track.end, flight.launch.address)
  match flight.outcome() {
    :delivered => "Delivered! It came down {whereabouts(landing, address)}."
    :spoiled(harm) => "It reached {address.title} {harm.name}. {address.title} is still waiting."
    :astray(finder) => "It went to {finder.title} by mistake. {address.title} is still waiting."
    :lost => "Lost {wilderness(landing)}, {whereabouts(landing, address)}."
  }
}

pub fn wilderness(spot: Spot) -> Str {
  point = camera.point_at(spot)
  if terrain.meters_inland(point) < 0.0 { return "at sea" }
  if terrain.on_ground(point).up > 0.0 { "on the volcano" } else { "in the wilds" }
}

pub fn summary(today: Day) -> Text {
  lost = today.landed().count(flight => flight.outcome() == :lost)
  astray = today.landed().count(flight => flight.outcome() is :astray(_))
  spoiled = today.landed().count(flight => flight.outcome() is :spoiled(_))
  var parts: List<Text> = [amount(today.served_count(), "delivered")]
  if spoiled > 0 { parts.push(amount(spoiled, "spoiled")) }
  if astray > 0 { parts.push(amount(astray, "astray")) }
  if lost > 0 { parts.push(amount(lost, "lost")) }
  "{today.balloons_used().with_noun("balloon", "balloons")} flown: {parts.join(", ")}."
}

// What's going on, in a sentence.
pub fn news(today: Day, uses_pencil: Bool) -> Text {
  if today.aloft() is some(flight) {
    if flight.has_let_go() { return "It has let go, and the parcel is floating down…" }
    Launch { address, settings: chosen } = flight.launch
    return "The parcel for {address.title} is climbing to {height(chosen.release)}…"
  }

  if today.landed().last() is some(flight) { return report(flight) }
  goal = if uses_pencil { "slide the ✕ into" } else { "set a balloon to land in" }
  "Watch the rings drift, then {goal} the red circle."
}
