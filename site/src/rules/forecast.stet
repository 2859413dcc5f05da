// Where the chart says that a parcel will come down. Nothing here is given the real wind.
import ./balloon { Settings }
import ./chart { Chart }
import ./track { Leg, Track }
import ./villages { Village }
import ./wind { Sky, Spot }

// The parcel will land in a square that reaches `margin` each way from the end of the track.
pub data Forecast { track: Track, margin: Int }

pub fn forecast(known: Chart, settings: Settings) -> Forecast {
  // The square is no wider than the chart's errors could add up to on the way.
  claim result.margin
    == result.track.stretches.sum(it => known.error(it.leg.layer) * it.leg.seconds)

  Forecast {
    track: balloon.fly(known.guess(), settings),
    margin: settings.legs().sum(leg => known.error(leg.layer) * leg.seconds),
  }
}

// A square that's wider than the island says nothing. Only uncharted layers can make one.
pub fn Forecast.is_hopeless(self) -> Bool { @margin > 30_000 }

// The village that would get a parcel at the cross, if that isn't the one on its label.
pub fn Forecast.wrong_village(self, address: Village) -> Village? {
  claim every village: Village {
    (result == village)
      == (not @is_hopeless() and village != address and villages.finder_of(@track.end) == village)
  }

  if @is_hopeless() { return none }
  finder = try villages.finder_of(@track.end)
  if finder == address { none } else { finder }
}

pub spec fn Forecast.covers(self, landing: Spot) -> Bool {
  -@margin <= landing.east - @track.end.east <= @margin
    and -@margin <= landing.north - @track.end.north <= @margin
}

// The parcel never lands outside the square that the player was shown.
pub proof fn forecast_holds(known: Chart, sky: Sky, settings: Settings) {
  require sky.is_within_limits() and known.is_true_of(sky)
  claim forecast(known, settings).covers(balloon.fly(sky, settings).end)

  errors_add_up(known, sky, known.guess(), settings.legs())
}

proof fn errors_add_up(known: Chart, sky: Sky, guess: Sky, legs: [Leg]) {
  require every layer: wind.Layer {
    chart.is_near(guess.winds[layer], sky.winds[layer], known.error(layer))
  }

  spec margin = legs.sum(leg => known.error(leg.layer) * leg.seconds)
  claim -margin <= track.drift_east(sky, legs) - track.drift_east(guess, legs) <= margin
  claim -margin <= track.drift_north(sky, legs) - track.drift_north(guess, legs) <= margin

  if legs.size > 0 { errors_add_up(known, sky, guess, legs[..legs.size - 1]) }
}
