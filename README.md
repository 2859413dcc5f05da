# Balloon Post by Steam Ring

A game on a 2D canvas. On this island the wind blows a different way at every height, and the only
forecast is the volcano's steam rings. Each day, five villages are waiting for mail, and you have
eight balloons. From Day 2, the gas is rationed and some of the mail needs care.

It's written in Stet, whose pages are experimental. It has only been tried in Chromium.

    stet run --watch    # serves it at http://127.0.0.1:8080, and needs Node 22.15 or later
    stet prove          # proves the claims
    stet test           # runs the tests, most of the page's in Chromium
    stet test --scripts # also runs site/test, which drives the built site in Chromium
    stet release        # writes the site to site/dist

## The owner's rules

- **The pencil warns when the wrong village would get a parcel at the ✕,** whether that village is
  waiting, served or has no mail. If it's waiting, the pad offers to send its mail instead. The
  pencil goes by the chart alone, and gives neither the warning nor the offer if the parcel could
  land anywhere.
- **A day counts once, for the best of its finished tries.** The report shows this try's stars, and
  the day's best if an earlier try earned more. A day that has been left can't be gone back to.
- **The player is told when a saved game can't be read,** until the first release. It starts Day 1
  with no stars. The old text is kept under "logbook.unread", but nothing brings it back.
- **The player is told when the game isn't being saved,** from a save that's refused until one
  works. Play goes on meanwhile. If another tab saves in that time, this one stays unsaved until
  it's reloaded, and doesn't erase the other's play.
- **A parcel counts only at the village on its label,** even if the one that gets it is waiting too.
- **Saves stay in the browser's local storage.** So a browser that's killed can lose its last minute
  of play, and two tabs that save within a few milliseconds can lose one move.
- **From Day 2, some mail is marked.** Spectacles, cake, cough syrup and plum jam are fragile, and
  have a smallest parachute. Love letters, the library book, wedding invitations, tide tables and
  the tax demand are urgent, and have a longest flight, in the island's minutes rounded up. Each
  limit is the strictest whole number that's met by at least half of the settings that reach the
  village.
- **A parcel that reaches its own village without meeting its mark is spoiled,** which is a miss like
  any other. The pad warns of it, with the pencil on or off, but doesn't stop the release.
- **From Day 2, each try starts with a full tank.** It holds the least lift that delivers each parcel
  unspoiled, plus a spare: 30 kg on Day 2, and 2 kg less each day, down to 8 kg from Day 13. So every
  day can earn three stars. The postmistress's hints meet their marks with that least lift.
- **A release uses its lift in gas at once,** and is refused if there's too little. No reload gives
  any back. The day also ends when a parcel lands and the tank is empty.
- **A try that had flights before there were marks and gas goes on without them.** They begin with
  the next try or day. Every day's wind, villages and landings are as they were.
- **The last flight's trail stays,** fainter, until the next release, try or day.
- **A line never breaks between a number and its unit.**
- **From a try's first release until it's over, the player can call it a day,** with a tank or
  without. That ends the try with no question asked, and it's a finished try like any other. The
  report says "You called it a day.", and counts only the balloons that were released.
- **A try that the player has ended stays ended,** after a reload and in any other tab, so long as the
  game is being saved.
- **Calling it a day never lowers the total of stars.**
- **A height never runs into a sign.** It's moved clear, or left out.
- **Scrolling never changes the settings.** A touch that scrolls the page leaves each as it was
  before that touch. A tap, a sideways drag, the mouse and the keys set a slider.
- **No press in a report's first half second leaves it,** however the try ended. Its two buttons
  ignore the keys, the mouse and fingers until then, and Start Day keeps the focus.
- **Every new try or day starts with its number and all five envelopes in sight,** in any window,
  however the last try ended and wherever the page was scrolled.
- **A report shows just the stars that the try earned, in any colors.** With the browser's forced
  colors on, an earned star is solid and any other is an outline, and the chart's bar still shows.
- **The whole picture comes back after the browser resets its graphics,** within a second of the
  canvas and with no press.

## How to play

1. Watch the rings. They give the wind chart a rough reading of each layer that they rise through.
2. Pick a village, and set the height where the balloon lets go, its lift and its parachute.
3. The pencil shows the chart's best guess as a ✕, in a square that the parcel will land in. Turn it
   off to fly by eye.
4. Release. Each flight sharpens the chart, and three flights through a layer make it exact.
5. From Day 2, meet the mark on a fragile or urgent envelope, and watch the gas. Each release uses
   its lift.
6. If a try goes wrong, press Call it a day to go straight to the report.

Turn the island with a drag, or Tab to it and press ← or →. Press Map to look from above. All five
deliveries earn two stars, or three if you missed no more than once. Three or four deliveries earn
one.

## What the brief left open

- The sky has ten layers of 300 m. Rings start at the crater, so they never show the lowest one.
  They melt lower each day, from 2,700 m to 1,500 m, and then that starts over.
- Walking range is 400 m. If a parcel doesn't reach the village on its label, the sender packs
  another, and that village goes on waiting.
- The land doesn't affect a flight. The lowest layer takes as long to cross over the volcano as
  anywhere else, and is drawn deeper than the others.
- A day depends only on its number, so everyone gets the same Day 3.
- Progress is kept in the browser. After a reload or another tab's move, a balloon that was in the
  air has landed, the address is the first village that's waiting, and the rings may take a few
  seconds to chart the upper layers again. A reload also resets the three settings.
- Signs move up or down to keep apart. A height slides out from under the buttons, with a line back
  to its dot. One that would run into a sign goes just below its dot, or else slides in the same
  way. It's left out if it would slide off the picture or run into a lower height.
- A tap that reaches the picture picks the village whose sign it's on, or else the one that would get
  a parcel there, or else one that it only just missed.
- A slider follows a finger as soon as it lands, and goes back once that finger starts to scroll. A
  finger that stops a gliding page counts as scrolling.
- On a phone, a marked envelope has a tag that says Fragile or Urgent. The pad gives the chosen one's
  limit on any screen.
- "The gas ran out." is also said when the eighth balloon empties the tank. The report counts spoiled
  parcels before those that went astray or were lost.
- Calling it a day with a balloon in the air lands it at once, as a reload does, and its parcel
  counts. The report then says "You called it a day.", even if that flight would have ended the try,
  and doesn't say that the gas ran out.
- A press is judged by when it began, so one that's held past a report's first half second is still
  ignored. A report that comes with a reload or from another tab has its half second too.
- A try that another tab starts scrolls this one to the top too.
- The last trail comes back after a reload. The camera doesn't stay back for it, so one that runs far
  out to sea can leave the picture.
- A save says whether its try has marks and a tank. A build from before them drops that when it
  saves, and that try then goes on without them. Likewise, a tab that still runs a build from before
  Call it a day doesn't know that a try was ended, and a release there may reopen it.

## Known limits

The owner has asked for no change to these. REVIEWS.md says how to see each.

- On a phone, the game's title can cover a height.
- On a small phone, two lines of news can hide a sign, even the chosen village's.
- On a small phone's map, the buttons can lie over signs, and take their taps.
- A parcel that's lost far out to sea can be drawn landing in the sky, above the horizon.
- With Fast flights at 600 m, a slow double click on Release can send two balloons, and use gas for both.
- In a short window, such as 390 by 664 or 1280 by 585, Release has to be scrolled to.
- On a phone, Call it a day is just below Release, moves as the pencil's note changes and can't be undone.
- Once a report's half second is over, one press of Start Day leaves the day for good, with no question.
- A report that comes with a landing isn't scrolled into view, so on a phone some of it can be out of sight.
- The hints for an older save's try ignore the marks and the tank that the next try has.
- One launch that can't be read makes the whole save unreadable, which costs its day and every star.
- A tab that has stopped saving doesn't say that only a reload helps, and that loses its unsaved play.
- When a preference can't be saved, a toast says so, which on a phone covers Release and takes its taps.
- A pinch can zoom in until the island fills the screen, and no pinch or sideways swipe on it leads back.
- At 768 by 1024, a delivery's postmark can leave the page too wide until another envelope is picked.

## The rules that it keeps

### Proved

The proofs are about the rules, in site/src/rules. Three things that many of them rely on are only
tested:

- **The page.** No proof says that a button makes the right move, or that the picture, the words and
  the tunes match what the rules have worked out.
- **Saving.** No proof says that the page writes a save, that the save holds every flight, or that a
  reload or another tab brings those flights back. So it's only tested that deliveries, used gas and
  stars outlast a reload. A move that couldn't be saved is lost then, and the player is warned of it.
- **The island's own figures:** where the villages are, how fast things rise and fall, which goods
  each day has and which of them need care.

Where a proof stops short in some other way, that's said under its rule.

#### The wind and the chart

- **Rings and balloons feel the same wind.** In each layer, they move by just that layer's wind for
  the time that they spend there.
- **The wind stays fixed for the day.** No move changes it, or a flight that has been released. A
  day's wind and villages depend only on its number, with marks and a tank or without.
  - That each number still gives the day that was published is only tested.
- **The rings melt 300 m lower each day,** from 2,700 m to 1,500 m, and then that starts over.
- **The chart shows only heights that something has passed through.** A layer has a reading exactly
  when a ring or a balloon has risen right through it.
- **Every flight adds measurements.** By the time it lands, it has measured every layer below the
  height where it let go.
- **A reading is close to the real wind.** East to west and north to south, it's within 0.7 m/s from
  the rings, 0.2 after one flight and 0.1 after two. It's exact after three.
- **A parcel lands inside the square that was forecast for it.** The forecast follows the chart's
  wind, and its square is just as wide as the chart's errors add up to.
- **The pencil warns when the wrong village would get a parcel at the ✕,** and names that village,
  unless the parcel could land anywhere. When the chart is sure, the warning comes exactly when the
  parcel will go astray.
  - How wide a square has to be to count as "anywhere" is only tested.
- **The rules give nothing away early.** They tell the page of a journey only as far as the layer
  that it's in, of a parcel's fate once it has landed, and of hints once the try is over.
  - The page gets all of that one layer, so that things can glide. That it doesn't show what's ahead
    there is only tested.

#### The mail and the gas

- **A parcel goes to the nearest village within 400 m, and is lost exactly when there's none.** A
  tie goes to the one that's listed first.
- **A village stops waiting exactly when it gets its own parcel unspoiled.**
- **A day has mail for five different villages, and can earn three stars.** Some five launches
  deliver it all unspoiled, on the gas that there is.
  - Nothing proves that the chart is enough for a player to find them.
  - Nor is it proved that every day can be made. The game searches for a wind that reaches five
    villages. About one in eight does, and it would stop with an error after 400 that don't.
- **A try has marks and a tank from Day 2,** unless it comes from an older save that already had
  flights. In a try with marks, mail has one exactly when its goods need care.
  - That an older save is recognized as one is only tested.
- **A mark's limit is the strictest that's met by at least half of the settings that reach its
  village.**
- **A parcel is spoiled exactly when it reaches its own village without meeting its mark.** It's
  broken if its parachute is under the limit, and late if its flight is a second or more over. The
  rules can tell which before the release.
- **A tank holds the least lift that delivers each parcel unspoiled, plus the day's spare.**
- **The gas that's left is the tank less the lifts released in this try,** and is never below zero.
- **Each hint would have delivered its parcel unspoiled in the try that has just ended.** With a
  tank, no setting could do that on less lift.
  - After an older save's try, the hints ignore marks and gas. So in the next try they can spoil a
    parcel, or need more gas than there is.

#### Tries and stars

- **A balloon can go exactly when** none is up, fewer than eight have flown, its village is waiting,
  any tank has gas for its lift and the player hasn't called it a day.
- **A try ends** when the player calls it a day, or when the mail, the balloons or the gas run out
  and no balloon is up.
- **Calling it a day ends any try that has had a release, and does nothing before one.** It leaves no
  balloon up, loses no delivery and never lowers the total of stars.
- **An ended try's save says that the player ended it,** and the save for the next try or day
  doesn't. Such a save opens as a finished try, so long as its first flight was for a village that
  has mail that day.
  - Since that relies on saving, it's only tested that a try stays ended after a reload or in
    another tab.
- **Three or four deliveries earn one star, and all five earn two,** or three with no more than one
  miss.
- **No move lowers the total of stars.** A day adds the best of its finished tries, which is at most
  three. Trying again or starting the next day carries the total over exactly.

The proofs don't rule out the errors that are under "Checked as it runs". `stet prove -v` lists what
they assume: the claims of Stet's own libraries, and that memory and time don't run out.

### Kept by the compiler

No view or picture can read the real wind, a solution or the rest of a journey that's under way,
since those fields are private to the rules. Nor can one try a launch on a copy of the day, or end a
copy to read its hints, since package.stet lets only game.stet and the rules play one. In game.stet
itself, nothing but the page tests would notice that. A view could still work out a layer's exact
wind from a ring or a balloon that it has been shown there.

### Checked as it runs

A saved logbook is checked as it's read. One that's out of range counts as unreadable, and a launch
that the rules would refuse is left out. A few indexes and sums, such as the day's clock, keep
guards that panic if they fail. `stet check -v` lists them. A logbook that's edited by hand to hold
the largest possible day or star count fails one when that day ends or is left.

### Only tested

- No two layers blow the same way, and the search for a day's wind finds one.
- Days 1 to 60 and twelve later ones match site/src/rules/published_days.txt. A saved game is rebuilt
  from its day's number, so **if that test fails, mend the code and not the file.** The villages'
  places and the balloons' speeds are pinned for the same reason.
- A careful player can finish each of the first ten days by the chart alone, with marks and a tank
  or without.
- Marks, hints and tanks match a slow model, on Days 2 to 20 and on random later ones.
- A saved day comes back the same, and two tabs share one, with one tank. A tab that has missed the
  other's moves catches up at its own next move, and drops that click. Changing one preference
  there leaves the others as they were saved.
- A damaged save is reported, and so is each kind of move that couldn't be saved.
- In windows of twelve shapes, from 320 by 480 up, the picture has room for the signs, though the
  news or a button may lie over one. A tap that reaches the picture picks the right village from any
  angle.
- At 390 by 800, 320 by 568 and 844 by 390, on six days and at three settings, no height lies under
  a button or a sign, and no signs overlap. At 844 by 390, the sliders and Release need no scrolling.
- At 1366 by 768 and 390 by 800, no height runs into a sign on Day 13, from nine angles and from above.
- At 390 by 800 and 844 by 390, Day 13's tags, limit, gas and warning are in sight with the sliders
  and Release.
- With forced colors, light and dark, the screen shows the stars, the chart's bar and the balloons
  that are left.
- A number is tied to its unit in the pencil's note, the news, the marks and the hints.
- At 390 by 664, no swipe, second finger, wheel or finger that stops a glide changes a setting, in
  among taps, drags, clicks and keys that do.
- However a report comes, Enter, Space, the mouse and a finger do nothing to its buttons for half a
  second, and then work.
- A double click or tap on either of the report's buttons acts as one, even when the page scrolls.
- In ten windows, from 280 by 653 to 1280 by 585, a new try starts with its mail in sight.
- At 1366 by 768, 390 by 800 and 844 by 390, a double click, a double tap or a held Enter on Call it
  a day acts as one press, and leaves the whole report in sight. The sliders and Release need no
  scrolling before it, or in the next try.
- Tab reaches every control, and the arrow keys turn the island. Release keeps the focus through a
  flight, and Enter that's held down releases one balloon.
- All that the page shows. Page tests read back the chart, the forecast, the ledger and the day's
  report.
- The canvas, on Day 1, against places that the tests work out for themselves:
  - From above and from the side: the rings, their thread, the balloon, the parachute, the parcel,
    the trail, the penciled route, the cross and the square.
  - From the side: the last flight's fainter trail, and when it goes.
  - From one angle: the rings' shadows, the walking range, the pins, the villager who fetches a
    parcel, and how far the camera pulls back.
  - What's written, and where: the heights, the signs, the pins' numbers and the question marks.
- On Day 2, after Day 1 and with no reload: the rings, their shadows and their heights.
- After Chromium's graphics process is crashed, the picture is the same as before.
- The notes that each flight asks for, which tell its outcome, and that Mute asks for none.

The scenery has next to no tests, and nothing listens to what the browser makes of a note.

## The code

| In site/src | |
|-|-|
| rules/ | The wind, flights, marks, the chart and the day, in whole numbers and with no page in sight |
| game.stet, viewpoint.stet, preferences.stet | The page's state |
| picture/ | What's painted on the canvas. Its writing goes through a port, so that tests can read it |
| views/, words.stet, sound.stet | The panels, their sentences and the tunes |
| speaker.stet | The port that every note goes through, so that tests can hear it |
| test_helpers/ | Helpers that play the page and read its canvas |

The scripts in site/test do what a page test can't: force the colors, reset the graphics and flick
the page. The last two skip themselves on a machine that has no accelerated canvas, or is too slow
to catch a glide.

The ledger is Stet's extra/data_table, turning is extra/gestures, the help is widgets/dialog and the
tips are widgets/tooltips. The wind chart is a plain list and not a data table, since it's a picture
of the sky whose rows must never move. A landing is reported in a line over the picture and not in a
toast, because it has to stay until the next flight. Nor is trouble with the logbook a toast, since
a toast can be dismissed and the game can't take one back. extra/zoomable isn't used, since the
island is turned and not panned.
