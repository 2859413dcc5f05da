# Reviews

## 2027-01-09, of 25a0b63

Three bugs, all in what the page shows. None was found in the rules, the stars or the saves.
Settings are height, lift and parachute, and a save is the text under "logbook" in local storage.

### Bugs

1. **The island vanishes when the browser resets its graphics,** as it can after a driver fault or
   when a phone is short of memory.
   - Input: open Day 1 in Chromium with an accelerated canvas (`--enable-gpu --ignore-gpu-blocklist
     --use-angle=swiftshader --enable-unsafe-swiftshader`). Send the DevTools command
     `Browser.crashGpuProcess`, and wait for the canvas's `contextrestored`.
   - Right: the whole picture comes back, since the browser has given the canvas back.
   - Seen, at 1366 by 768 and 390 by 800: the land, the volcano and the houses are gone. The signs,
     the circles, the rings and the balloon are painted on open sea. It's still so after a delivery
     at 1,500 m, 5, 6. Pressing Map brings the island back.
2. **After Call it a day on a phone, the next try or day starts with its mail out of sight.**
   - Input: Day 13 at 844 by 390, by touch, with no scrolling. Send Pumice Green's parcel at
     1,200 m, 5, 8 and at 3,000 m, 8, 1. Tap Call it a day, and then Start Day 14.
   - Right: the day's number and its envelopes show, as on any new day. The ticket says "The next
     try or day starts as usual", and the player hasn't scrolled.
   - Seen: the page stays 73 px down. "Day 14" is off the top, and so are the envelopes but for
     their last 11 px. At 390 by 800, "Day 14" and the envelopes' top third are behind the island.
     With `"best_stars":1` in the save, no village's name shows on an envelope at either size. Try
     this day again does the same. Scrolling up mends it.
3. **On a phone, the game's title covers a height.**
   - Input: the save `{"day_number":21}` at 390 by 800. Wait nine seconds, and touch nothing.
   - Right: "2,700" can be read or is left out, as it would be at a button or a sign.
   - Seen: it's under "Post" in "Balloon Post", and neither can be read. Day 1 does the same once
     the island is turned.

### For the owner to decide

- **Should an older save's hints suit the try that follows?** Open
  `{"day_number":13,"launches":[{"address":"pumice_green","settings":{"lift":9,"release":2,"parachute":1}}]}`,
  call it a day and try again. The hints ignore the marks and the tank that the new try has. Followed
  exactly, Pumice Green's and Lantern Head's arrive late and Great Kettle's broken, and the five
  need 17 kg of a 15 kg tank. It can happen only once to a player.
- **Should it be this easy to leave a day for good?** The report gives the focus to Start Day. So a
  second Enter 150 ms after Call it a day starts the next day, and so does an Enter that was meant
  for Release as the last parcel lands. At 390 by 800, a tap that was meant for Release can likewise
  hit Try this day again, and the report goes unread.
- **Should every report scroll into view?** When the gas runs out as in the ticket's case 3, at 390
  by 800 or 844 by 390, Start Day 14 shows and the words "Try this day again" are below the window.
- **Should Call it a day be further from Release on a phone?** It's 8 px below, moves by up to 57 px
  as the pencil's note and offer change, and can't be undone.
- **Should one bad launch cost every star?**
  `{"day_number":7,"earlier_stars":15,"launches":[{"address":"x"}]}` starts Day 1 with none, though
  its day and stars are whole. The player is told, as README.md says.
- **Should a tab that isn't saving say how to recover?** After a refused save, and a save in another
  tab, it plays on under the warning. Only a reload helps, and that lost its two deliveries.

### Tried, and found right

All of this was on the built site, in Chromium and in real time.

- Two random tries on each of the 72 published days, against a separate model: the ledger, marks,
  gas, hints, stars and ending, and the same report after a reload. Also the chart's directions and
  500 of the pencil's notes, on Days 1 to 20.
- The ticket's cases 1, 2, 3 and 5. Calling it a day with the fifth delivery in the air, and a try
  that ends while How to play is open.
- Double clicks and taps on Call it a day, 80 to 400 ms and up to 20 px apart, and a held Enter or
  Space. A double tap on the pencil's offer.
- Two tabs pressing at once, a frozen tab, the Back button, storage that's full or blocked, and saves
  that are empty, cut short or out of range.
- A tab on the build from before Call it a day. README.md says that a release there reopens an ended
  try, but here it didn't. That tab said "This game isn't being saved.", and the try stayed ended.
- Release stays in sight at the ticket's three sizes, on six days, for each envelope at 144 settings.
- No height touches a sign or a button, in 1,404 views: nine days, 26 angles, from the side and from
  above, at those three sizes.

## 2027-01-09, of c14aec9

A second review of the same code, which looked where the first didn't. Five more bugs, and again none
in the rules, the stars earned or the saves. Nothing above has been mended yet, or is repeated here.

### Bugs

1. **In high contrast, every report shows three stars.**
   - Input: emulate `forced-colors: active`, which Windows' contrast themes turn on. In a new game,
     play the ticket's case 1: lose a parcel at 1,200 m, 5, 4, and call it a day.
   - Right: "The report gives no stars", so it looks different from one that gives three.
   - Seen, in the light theme and the dark: three solid stars, in just the color of a perfect day's.
     No visible words give the number. The chart's red bar is gone too, though its key speaks of it.
2. **With Fast flights, a slow double click on Release sends two balloons.**
   - Input: the save `{"day_number":2}`, with Fast flights on, at 600 m, 9, 1. Double-click Release,
     with 380 to 490 ms between the clicks.
   - Right: one balloon, and 30 kg left. A test says "a double click releases one balloon", and the
     page's other buttons allow a double click half a second.
   - Seen: both are lost, and 21 kg is left. At 350 ms only one goes. Just nine settings, all at
     600 m, land within half a second.
3. **On a small phone, the news hides a sign.**
   - Input: a new game at 320 by 480. Send Pumice Green's parcel at 2,400 m, 6, 5, and when it has
     gone astray, tap Gull Quay's envelope.
   - Right: Gull Quay's sign shows in red. README.md says that the signs can be read "from 320 by
     480 up".
   - Seen: the news takes two lines and covers the whole sign, so the chosen village has no name on
     the island. At 320 by 568 only the sign's top edge shows, and its name can't be read.
4. **On a small phone's map, the buttons lie over signs and take their taps.**
   - Input: a new game at 320 by 568. Press Map, and tap the end of "Windlass", at 282, 71.
   - Right: "A tap picks the village whose sign it's on", so it's "Release for Windlass".
   - Seen: the tap presses the compass, and it's still "Release for Pumice Green". So too at 568 by
     320, tapping at 224, 84. As the island turns, the Map button covers up to three quarters of a
     name at 320 by 568, and nearly half of one at 360 by 640.
5. **A parcel that's lost far out to sea lands in the sky.**
   - Input: the save `{"day_number":22}` at 1366 by 768, without turning. Release at 2,700 m, 1, 9.
   - Right: it comes down on the water, since the news says "Lost at sea".
   - Seen: it stops about 40 px above the horizon. Its ripples, its pin, the ✕ and the square all
     hang in the air.

### For the owner to decide

- **Should scrolling be able to move a slider?** On Day 13 at 390 by 664, swipe up from the right end
  of Lift to reach Release. The page scrolls, Lift goes from 5 kg to 9, and the release leaves 6 kg of
  15. A bare slider in Chromium does the same, but here it costs gas that can't be got back.
- **Should Release be in sight in shorter windows?** It is at the ticket's sizes. On Day 13 it's
  mostly or wholly below the window at 390 by 664, 360 by 640, 375 by 553 and 1280 by 585, which are
  nearer to what's left under a browser's own bars.
- **Should a preference that can't be saved cover Release?** With storage full, press Mute at 390 by
  800. A toast lies over Release and takes its taps, and was still there after 12 seconds. README.md
  says that trouble with a save isn't a toast, which holds only for the logbook.
- **Should a pinch work on the island?** At 844 by 390, a pinch on the day's heading zoomed in until
  the island filled the screen. There, neither a pinch nor a sideways swipe leads back. The way out
  was to scroll down to the news, and swipe on that.
- **Should the postmark widen the page?** At 768 by 1024 by touch, a delivery leaves the page 39 px
  too wide until another envelope is picked, and a swipe then cuts off the title and two signs.

### Tried, and found right

All of this was on the built site in Chromium. Touch, phones and high contrast were emulated.

- Days 61 to 1,200, and five from 2^31 - 1 to 2^40. On each, a save of the five hints opens with
  three stars, and the tank is their lift plus 8 kg. None of Days 1 to 1,200 took over 64 ms to open.
- The ticket's case 4. Back without the page cache, and a reload, leave each slider matching its label.
- Damaged preferences, dark mode, turning the phone during a flight, a second mouse button during a
  drag, and closing How to play at 320 by 480 and 568 by 320.
- The notes that reach the browser's own audio, for a delivery and for one that's landed by Call it a day.
- Two and a half hours on one day, on a hurried clock. Memory stayed level, and a delivery then
  landed in the same place.
- Signs against the buttons, the title, the news and the picture's edge: 11 windows, three days and
  26 angles, from the side and from above. All were clear at 844 by 390 and in four larger windows.
