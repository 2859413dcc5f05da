stet 56 sha384:658c0ceddce032c2ec93ad0d6c2df790ca35b82e3f3ce2910de0543e517042ed50e513aa28f6096ac7d51be6bb79e9c1

// The sites that the page may load from or send to. It checks each address against this as it runs (stet doc NEEDS, Pages).
limits site
  may connect to self

  // Whatever can play a day could try a launch on a copy of it, and so learn the wind.
  only site/src/game, site/src/rules/ may use site/src/rules/day.Day.release, site/src/rules/day.Day.advance
  only site/src/game may use site/src/rules/logbook.Logbook.replay

  // Whatever can end a day could end a copy of it, and so read the hints or a landing early.
  only site/src/game, site/src/rules/ may use site/src/rules/day.Day.call_it_a_day

  // Only the clock moves the island's time on.
  only site/src/clock may use site/src/game.advance

ui site/
