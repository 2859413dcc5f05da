# Balloon Post by Steam Ring

A game on a 2D canvas. On this island the wind blows a different way at every height, and the only
forecast is the volcano's steam rings. Each day, five villages are waiting for mail, and you have
eight balloons.

It's written in Stet, whose pages are experimental. It has only been tried in Chromium.

    stet run --watch    # serves it at http://127.0.0.1:8080, and needs Node 22.15 or later
    stet prove          # proves the claims
    stet test           # runs the tests, most of the page's in Chromium
    stet release        # writes the site to site/dist

## How to play

1. Watch the rings. They give the wind chart a rough reading of each layer that they rise through.
2. Pick a village, and set the height where the balloon lets go, its lift and its parachute.
3. The pencil shows the chart's best guess as a ✕, in a square that the parcel will land in. Turn it
   off to fly by eye.
4. Release. Each flight sharpens the chart, and three flights through a layer make it exact.

Drag the island to turn it, or press Map to look from above. All five deliveries earn two stars, or
three if you missed no more than once. Three or four deliveries earn one.

## What the brief left open

- The sky has ten layers of 300 m. Rings start at the crater, so they never show the lowest one.
  They melt lower each day, from 2,700 m to 1,500 m, and then that starts over.
- Walking range is 400 m. A parcel counts only if it reaches the village on its label. Otherwise the
  sender packs another, and that village goes on waiting.
- The land doesn't affect a flight. The lowest layer takes as long to cross over the volcano as
  anywhere else, and is drawn deeper than the others.
- A day depends only on its number, so everyone gets the same Day 3.
- Progress is kept in the browser. After a reload, a balloon that was in the air has landed, and the
  rings may take a few seconds to chart the upper layers again.

## The rules that it keeps

These are **proved**, for the code in site/src/rules:

- **Rings and balloons feel the same wind.** In each layer, each moves by just that layer's wind for
  the time that it spends there.
- **The wind stays fixed for the day.** Nothing that can be done to a day changes its wind, or a
  flight that has been released.
- **The chart shows only heights that something has passed through.** A layer has a reading exactly
  when a ring or a balloon has risen right through it, and the reading is within its stated error.
- **Every flight adds measurements.** By the time it lands, it has been counted in every layer below
  its release.
- **A parcel goes to the nearest village within 400 m, and is lost exactly when there's none.**
- **A parcel lands inside the square that was forecast for it.**
- **A day has five deliveries, and each can be made** with some setting. No more than eight balloons
  fly.

These are **only tested**:

- No two layers blow the same way, and a day's five villages are all different.
- The search for a day's wind finds one. It would panic after 400 tries, and about one in eight works.
- How long a balloon takes to cross a layer, how small the forecast's square is, and who wins a tie.
- When a balloon may be released, which villages count as served, and the stars.
- A careful player can finish each of the first ten days by the chart alone.
- A saved day comes back the same, and two tabs share one.
- All that the page shows. Page tests read back the chart, the forecast, the ledger and the day's
  report, and the canvas's pixels for the cross, the square, the walking range, the trails and the
  pins.

The sound and the scenery have next to no tests.

## The code

| In site/src | |
|-|-|
| rules/ | The wind, flights, the chart and the day, in whole numbers and with no page in sight |
| game.stet, viewpoint.stet, preferences.stet | The page's state |
| picture/ | What's painted on the canvas |
| views/, words.stet, sound.stet | The panels, their sentences and the tunes |

The ledger is Stet's extra/data_table, dragging is extra/gestures and the help is widgets/dialog.
The wind chart is a plain list and not a data table, since it's a picture of the sky whose rows must
never move. A landing is reported in a line over the picture and not in a toast, because it has to
stay until the next flight. extra/zoomable isn't used, since the island is turned and not panned.
