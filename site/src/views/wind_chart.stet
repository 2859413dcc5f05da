// The wind chart, with the top of the sky at its top.
import ../game
import ../picture/color
import ../rules/chart { Reading }
import ../rules/wind { Layer, layer_count }
import ../viewpoint
import ../words

pub view WindChart() {
  live air = game.today.round.air

  <section class="wind-chart">
    <h2>"Wind chart"</h2>
    <p class="hint">"{@air.title} air. The rings melt at {words.height(@air.ring_top)}."</p>
    <ol aria-label="Wind chart">
      for layer in reverse 0..layer_count {
        <Row layer={layer} reading={game.chart.readings[layer]}/>
      }
    </ol>
    <p class="hint key">
      "Each row is the layer below its height. The red bar marks those that the balloon will ride."
      if viewpoint.turn_degrees != 0.0 { " The arrows have turned with the island." }
    </p>
  </section>
}

view Row(layer: Layer, reading: Reading?) {
  <li
    class.blank={reading is none}
    class.ridden={game.address is not none and layer < game.settings.release}
  >
    <span class="height">{words.height(layer + 1)}</span>
    if reading is some(found) {
      <Arrow layer={layer} reading={found}/>
      <strong class="way">"to {words.compass_point(found.wind.east, found.wind.north)}"</strong>
      <span class="speed">{words.wind_speed(found)}</span>
      <small class.measured={found.flights > 0}>{words.source(found)}</small>
    } else {
      <em>"uncharted"</em>
    }
  </li>
}

// The arrow turns with the island, so that the two can be compared.
view Arrow(layer: Layer, reading: Reading) {
  live bearing =
    words.bearing(reading.wind.east, reading.wind.north).round() - viewpoint.turn_degrees

  <svg viewBox="-12 -12 24 24" aria-hidden="true" class.rough={reading.flights == 0}>
    <circle r="11.5" fill={color.layer_colors[layer]}/>
    <path transform="rotate({@bearing})" d="M 0 7 V -7 M -4.5 -2.5 L 0 -7.5 L 4.5 -2.5"/>
  </svg>
}
