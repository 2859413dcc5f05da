# Balloon Post by Steam Ring

This is a game about reading the wind, played on a 2D canvas. You run the post office on an island
where the wind blows a different way at every height, and the only forecast is the volcano's steam
rings. Each day, five villages are waiting for mail, and you have eight balloons to get it to them.

It's written in Stet, whose pages are experimental. It has only been tried in Chromium.

## Your first delivery

Start the game with this command, which needs Node 22.15 or later, and open http://127.0.0.1:8080.

    stet run --watch

1. A new game opens on Day 1. Watch the rings, which give the wind chart a rough reading of each
   layer that they rise through.
2. Pumice Green's envelope is already picked. Set **Let go at** to 1,500 m, **Lift** to 5 kg and
   **Parachute** to 6 m². The pencil shows the chart's best guess as a ✕.
3. Press **Release for Pumice Green**. About ten seconds later, the news says:

       Delivered! It came down 360 m ESE of Pumice Green.

Each flight sharpens the chart for the other four. You can turn the island with a drag, press Map to
look from above, or turn the pencil off to fly by eye. From Day 2 the gas is rationed, and some of
the mail needs care.

## The rules

Each subject says which of its rules are proved, and which are only tested. The proofs are about the
code in site/src/rules, and three things that many of them rely on are only tested:

- **The page.** No proof says that a button makes the right move, or that the picture, the words and
  the tunes match what the rules have worked out.
- **Saving.** No proof says that the page writes a save, that the save holds every flight, or that a
  reload or another tab brings those flights back.
- **The island's own figures.** These are where the villages are, how fast things rise and fall,
  which goods each day has and which of them need care.

Nor do the proofs rule out a panic. A few indexes and sums, such as the day's clock, keep guards
that are checked as the game runs, and `stet check -v` lists them. `stet prove -v` lists what the
proofs assume, which is the claims of Stet's own libraries, and that memory and time don't run out.

### The wind and the chart

The sky has ten layers of 300 m. The land doesn't affect a flight, so the lowest layer takes as long
to cross over the volcano as anywhere else. It's drawn deeper than the others.

These rules are proved:

- **Rings and balloons feel the same wind.** In each layer, they move by just that layer's wind for
  the time that they spend there.
- **The wind stays fixed for the day.** No move changes it, or a flight that has been released.
- **A day's wind and villages depend only on its number,** with marks and a tank or without. So
  everyone gets the same Day 3.
- **The rings melt 300 m lower each day,** from 2,700 m to 1,500 m, and then that starts over.
- **The chart shows only heights that something has passed through.** A layer has a reading exactly
  when a ring or a balloon has risen right through it. Rings start at the crater, so they never show
  the lowest one.
- **Every flight adds measurements.** By the time it lands, it has measured every layer below the
  height where it let go.
- **A reading is close to the real wind.** East to west and north to south, it's within 0.7 m/s from
  the rings, 0.2 after one flight and 0.1 after two. It's exact after three.

These are only tested:

- No two layers blow the same way.
- Every day can be made. The game searches for a wind that reaches five villages. About one in eight
  does, and it would stop with an error after 400 that don't.
- A published day never changes. Days 1 to 60 and twelve later ones have to match
  site/src/rules/published_days.txt. A saved game is rebuilt from its day's number, so **if that
  test fails, mend the code, and never rewrite the file.** The villages' places and the balloons'
  speeds are pinned for the same reason.

### The pencil

The pencil goes by the chart alone. These rules are proved:

- **A parcel lands inside the square that was forecast for it.** The forecast follows the chart's
  wind, and its square is just as wide as the chart's errors add up to.
- **The pencil warns when the wrong village would get a parcel at the ✕,** unless the parcel could
  land anywhere. It names that village, whether it's waiting, served or has no mail. When the chart
  is sure, the warning comes exactly when the parcel will go astray.

These are only tested:

- If the village in that warning is waiting, the pad offers to send its mail instead. A parcel that
  could land anywhere gets no offer.
- How wide a square has to be to count as "anywhere" is left to the tests.

### The mail

From Day 2, some mail has a mark. Spectacles, cake, cough syrup and plum jam are fragile, and have a
smallest parachute. Love letters, the library book, wedding invitations, tide tables and the tax
demand are urgent, and have a longest flight, in the island's minutes rounded up.

These rules are proved:

- **A parcel goes to the nearest village within 400 m, and is lost exactly when there's none.** A
  tie goes to the one that's listed first.
- **A village stops waiting exactly when it gets its own parcel unspoiled.** Any other outcome is a
  miss, even if the village that gets the parcel is waiting too, and the sender packs another.
- **A try has marks and a tank from Day 2,** unless it comes from an older save that already had
  flights. That one goes on without them, and they begin with the next try or day. In a try with
  marks, mail has one exactly when its goods need care.
- **A mark's limit is the strictest whole number that's met by at least half of the settings that
  reach its village.**
- **A parcel is spoiled exactly when it reaches its own village without meeting its mark.** It's
  broken if its parachute is under the limit, and late if its flight is a second or more over. The
  rules can tell which before the release.
- **A day has mail for five different villages, and can earn three stars.** Some five launches
  deliver it all unspoiled, on the gas that there is.

These are only tested:

- The pad gives the chosen envelope's limit on any screen. It warns of a parcel that would be
  spoiled, with the pencil on or off, but doesn't stop the release. On a phone, a marked envelope
  has a tag that says Fragile or Urgent.
- A careful player can finish each of the first ten days by the chart alone, with marks and a tank
  or without. Nothing proves that the chart is enough to find a day's five launches.

### The gas and the hints

These rules are proved:

- **A tank holds the least lift that delivers each parcel unspoiled, plus a spare.** The spare is
  30 kg on Day 2 and 2 kg less each day, down to 8 kg from Day 13.
- **Each try starts with a full tank, and a release uses its lift in gas at once.** What's left is
  the tank less the lifts released in this try, and is never below zero.
- **Each of the postmistress's hints would have delivered its parcel unspoiled in the try that has
  just ended.** With a tank, no setting could do that on less lift.

The tests also compare marks, hints and tanks with a slow model, on Days 2 to 20 and on random later
ones.

### Tries and stars

These rules are proved:

- **A balloon can go exactly when** none is up, fewer than eight have flown, its village is waiting,
  any tank has gas for its lift and the player hasn't called it a day.
- **A try ends** when the player calls it a day, or when the mail, the balloons or the gas run out
  and no balloon is up.
- **Calling it a day ends any try that has had a release,** with a tank or without, and does nothing
  before one. A balloon that's up lands at once, and no delivery is lost. It's then a finished try
  like any other.
- **Three or four deliveries earn one star, and all five earn two,** or three with no more than one
  miss.
- **A day counts once, for the best of its finished tries, and no move lowers the total of stars.**
  A day adds at most three. Trying again or starting the next day carries the total over exactly.

These are only tested:

- The Call it a day button shows from a try's first release until it's over, and asks no question.
- A day that has been left can't be gone back to.
- The report shows just the stars that this try earned, and the day's best if an earlier try earned
  more. It counts only the balloons that were released, and gives spoiled parcels before those that
  went astray or were lost.
- The report says "You called it a day." whenever the player did, even if the balloon that was up
  would have ended the try. Otherwise it says "The gas ran out." if the tank is empty with mail
  still waiting, even when it's the eighth balloon that emptied it.

### Saves and tabs

The game is saved in the browser's local storage. It's proved that **an ended try's save says that
the player ended it,** and that the save for the next try or day doesn't. Such a save opens as a
finished try, so long as its first flight was for a village that has mail that day.

These rules are only tested:

- A saved day comes back the same. So long as the game is being saved, deliveries, used gas, stars
  and the end of a try all outlast a reload, and hold in any other tab.
- A save says whether its try has marks and a tank, which is how an older one is recognized.
- After a reload or another tab's move, a balloon that was in the air has landed, the address is the
  first village that's waiting, and the rings may take a few seconds to chart the upper layers
  again. A reload also resets the three settings and leaves the map.
- Two tabs share one day and one tank. A tab that has missed the other's moves catches up at its own
  next move, and drops that click. Changing one preference there leaves the others as they were
  saved.
- A save is checked as it's read. A launch that the rules would refuse is left out, and a save
  that's damaged or out of range can't be read. The game then starts Day 1 with no stars, and tells
  the player until the first release. The old text is kept under "logbook.unread", but nothing
  brings it back.
- The player is told when the game isn't being saved, from a save that's refused until one works.
  Play goes on meanwhile, but a reload would lose it. If another tab saves in that time, this one
  stays unsaved until it's reloaded, and doesn't erase the other's play.

### Presses, keys and scrolling

These rules are only tested:

- No press that begins in a report's first half second leaves it, even one that's held for longer.
  That goes for the keys, the mouse and fingers, however the try ended, and for a report that comes
  with a reload or from another tab. Start Day keeps the focus meanwhile.
- A double click or tap on either of the report's buttons acts as one, even when the page scrolls.
  So does one on Call it a day, or a held Enter there, which is tried at 1366 by 768, 390 by 800 and
  844 by 390.
- Scrolling never changes the settings. A tap, a sideways drag, the mouse and the keys set a slider.
  It follows a finger as soon as that lands, and goes back once the finger starts to scroll. A
  second finger that joins a scroll, or one that stops a gliding page, counts as scrolling. These
  and the wheel are tried at 390 by 664.
- Tab reaches every control, and ← and → turn the island once it has the focus. Release keeps the
  focus through a flight, and Enter that's held down releases one balloon.
- A tap that reaches the picture picks the village whose sign it's on, or else the one that would
  get a parcel there, or else one that it only just missed. That holds from any angle.

### The picture, the layout and the sound

These rules are only tested:

- Signs move up or down to keep apart. In windows of twelve shapes, from 320 by 480 up, the picture
  has room for them, though the news or a button may lie over one.
- A height never runs into a sign or lies under a button. One that would run into a sign goes just
  below its dot if there's room. Otherwise it slides clear, with a line back to its dot. It's left
  out if it would slide off the picture or run into a lower height. This and the signs are tried at
  390 by 800, 320 by 568 and 844 by 390, on six days and at three settings. Day 13's heights are
  also tried against the signs at 1366 by 768 and 390 by 800, from nine angles and from above.
- The last flight's trail stays, fainter, until the next release, try or day. It comes back after a
  reload.
- The whole picture comes back after the browser resets its graphics, within a second of the canvas
  and with no press. The test crashes Chromium's graphics process.
- Every new try or day starts with its number and all five envelopes in sight, in any window,
  however the last try ended and wherever the page was scrolled. That holds when another tab starts
  it too. It's tried in ten windows, from 280 by 653 to 1280 by 585.
- At 1366 by 768, 390 by 800 and 844 by 390, the sliders and Release need no scrolling, before Call
  it a day or in the next try, and that button leaves the whole report in sight. At the last two
  sizes, Day 13's tags, limit, gas and warning are in sight with the sliders.
- A line never breaks between a number and its unit. That's tried in the pencil's note, the news,
  the marks and the hints.
- With the browser's forced colors on, light or dark, an earned star is solid and any other is an
  outline. The chart's bar and the balloons that are left still show.
- Each flight asks for notes that tell its outcome, and for none under Mute.

The page tests read back the chart, the forecast, the ledger and the report. They also read Day 1's
canvas, against places that they work out for themselves:

- From above and from the side, they look at the rings, their thread, the balloon, the parachute,
  the parcel, the trail, the penciled route, the cross and the square.
- From one angle, they look at the fainter trail, the rings' shadows, the walking range, the pins,
  the villager who fetches a parcel, and how far the camera pulls back.
- They read what's written and where, which is the heights, the signs, the pins' numbers and the
  question marks.
- They look at the rings, their shadows and their heights again on Day 2, with no reload between.

The scenery has next to no tests, and nothing listens to what the browser makes of a note.

### What the page may know

It's proved that **the rules give nothing away early.** They tell the page of a journey only as far
as the layer that it's in, of a parcel's fate once it has landed, and of hints once the try is over.
The page gets all of that one layer, so that things can glide, and it's only tested that it doesn't
show what's ahead there.

The compiler keeps any view or picture from reading the real wind, a solution or the rest of a
journey that's under way, since those fields are private to the rules. Nor can one try a launch on a
copy of the day, or end a copy to read its hints, since package.stet lets only game.stet and the
rules play one. In game.stet itself, nothing but the page tests would notice that. A view could still
work out a layer's exact wind from a ring or a balloon that it has been shown there.

## Known limits

The owner has asked for no change to these. Settings are given as height, lift and parachute. To open
a save, put its text under "logbook" in local storage and reload.

### In the picture

- On a phone, the game's title can cover a height. Open `{"day_number":21}` at 390 by 800 and wait
  nine seconds, and "2,700" is under "Post".
- On a small phone, two lines of news can hide a sign, even the chosen village's. In a new game at
  320 by 480, send Pumice Green's parcel at 2,400 m, 6, 5, and when it has gone astray, tap Gull
  Quay's envelope.
- On a small phone's map, the buttons can lie over signs, and take their taps. In a new game at 320
  by 568, press Map and tap the end of "Windlass", at 282, 71, which presses the compass.
- A parcel that's lost far out to sea can be drawn landing in the sky, above the horizon. Open
  `{"day_number":22}` at 1366 by 768, and release at 2,700 m, 1, 9 without turning the island.
- The camera doesn't stay back for the last flight's trail, so one that runs far out to sea can
  leave the picture. In a new game, press Map, turn the pencil off, release at 900 m, 1, 9 and wait.
- A pinch can zoom in until the island fills the screen, and no pinch or sideways swipe on it leads
  back. At 844 by 390, pinch on the day's heading. The way out is to scroll down to the news, and
  swipe on that.

### In the panels

- With dark forced colors, picking an envelope can leave its words, and the last one's, unreadable.
  In a new game, click Gull Quay's envelope. It turns blank white, and Pumice Green's goes dark blue
  on black.
- With Fast flights at 600 m, a slow double click on Release can send two balloons, and use gas for
  both. Open `{"day_number":2}`, set 600 m, 9, 1, and leave 380 to 490 ms between the clicks.
- In a short window, Release has to be scrolled to. Open `{"day_number":13}` at 390 by 664 or 1280
  by 585.
- On a phone, Call it a day is just below Release and can't be undone. At 390 by 800, after a first
  release, it's 8 px below, and moves by up to 57 px as the sliders change the pencil's note and
  offer.
- Once a report's half second is over, one press of Start Day leaves the day for good, with no
  question. Press Enter on Call it a day, and again a second later.
- A report that comes with a landing isn't scrolled into view, so on a phone some of it can be out
  of sight. Open `{"day_number":13}` at 390 by 800 or 844 by 390. Send Pumice Green's parcel at
  1,200 m, 5, 8 and at 3,000 m, 8, 1, and then Gull Quay's at 900 m, 2, 7. The words "Try this day
  again" are below the window.
- When a preference can't be saved, a toast says so, which on a phone covers Release and takes its
  taps. With the storage full, press Mute at 390 by 800.
- At 768 by 1024 by touch, a delivery's postmark can leave the page 39 px too wide until another
  envelope is picked. Make any delivery, and swipe sideways.

### In the saves

- The hints for an older save's try ignore the marks and the tank that the next try has, so there
  they can spoil a parcel, or need more gas than there is. Open this save, call it a day and try
  again. Three of the hints would spoil their parcels, and the five need 17 kg of a 15 kg tank.

      {"day_number":13,"launches":[{"address":"pumice_green","settings":{"lift":9,"release":2,"parachute":1}}]}

- One launch that can't be read makes the whole save unreadable, which costs its day and every star.
  Open `{"day_number":7,"earlier_stars":15,"launches":[{"address":"x"}]}`.
- A tab that has stopped saving doesn't say that only a reload helps, and that loses its unsaved
  play. Release with the storage full, make room, release in another tab, and play on in the first.
- A browser that's killed can lose its last minute of play, and two tabs that save within a few
  milliseconds can lose one move.
- A build from before marks and a tank drops them from a save that it writes, and that try then goes
  on without them. Likewise, a tab that still runs a build from before Call it a day doesn't know
  that a try was ended, and a release there may reopen it.
- A save that's edited by hand to hold the largest possible day or star count fails a guard when
  that day ends or is left.

## The code

    stet prove          # proves the claims
    stet test           # runs the tests, most of the page's in Chromium
    stet test --scripts # also runs site/test, which drives the built site in Chromium
    stet release        # writes the site to site/dist

| In site/src | What's there |
|-|-|
| rules/ | The wind, flights, marks, the chart, a try (`Day`) and the logbook, in whole numbers and with no page in sight |
| game.stet | The try that's being played, and the player's moves |
| clock.stet | The island's time |
| saved_game.stet | The logbook in storage, and catching up with other tabs |
| viewpoint.stet, preferences.stet | The camera, and how the player likes to play |
| picture/ | What's painted on the canvas. Its writing goes through a port, so that tests can read it |
| app.stet, views/ | The page and its panels. views/stray_presses.stet says which presses count |
| words.stet, sound.stet | The sentences and the tunes |
| speaker.stet | The port that every note goes through, so that tests can hear it |
| test_helpers/ | Helpers that play the page, write its save, measure its layout and read its canvas |

A .tests file is beside the code that it tests. A subject that runs through several files has one of
its own in site/src, as the gas, the keyboard, marks, phones, scrolling, stars and tabs do.
test_helpers/looking.tests works out its places for itself, and mustn't borrow the picture's code.

The scripts in site/test do what a page test can't, which is to force the colors, reset the graphics
and flick the page. The last two skip themselves on a machine that has no accelerated canvas, or is
too slow to catch a glide.

The ledger is Stet's extra/data_table, turning is extra/gestures, the help is widgets/dialog and the
tips are widgets/tooltips. The wind chart is a plain list and not a data table, since it's a picture
of the sky whose rows must never move. A landing is reported in a line over the picture and not in a
toast, because it has to stay until the next flight. Nor is trouble with the logbook a toast, since
a toast can be dismissed and the game can't take one back. extra/zoomable isn't used, since the
island is turned and not panned.
