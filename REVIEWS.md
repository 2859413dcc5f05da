# Reviews

## 2027-01-09, of 25a0b63

Three bugs, all in what the page shows. None was found in the rules, the stars or the saves.
Settings are height, lift and parachute, and a save is the text under "logbook" in local storage.

### Bugs

1. **The island vanishes when the browser resets its graphics,** as it can after a driver fault or
   when a phone is short of memory.
   - Input: open Day 1 in Chromium with an accelerated canvas (`--enable-gpu --ignore-gpu-blocklist
     --use-angle=swiftshader --enable-unsafe-swiftshader`). Send the DevTools command
     `Browser.crashGpuProcess`, and wait for the canvas's `contextrestored`.
   - Right: the whole picture comes back, since the browser has given the canvas back.
   - Seen, at 1366 by 768 and 390 by 800: the land, the volcano and the houses are gone. The signs,
     the circles, the rings and the balloon are painted on open sea. It's still so after a delivery
     at 1,500 m, 5, 6. Pressing Map brings the island back.
2. **After Call it a day on a phone, the next try or day starts with its mail out of sight.**
   - Input: Day 13 at 844 by 390, by touch, with no scrolling. Send Pumice Green's parcel at
     1,200 m, 5, 8 and at 3,000 m, 8, 1. Tap Call it a day, and then Start Day 14.
   - Right: the day's number and its envelopes show, as on any new day. The ticket says "The next
     try or day starts as usual", and the player hasn't scrolled.
   - Seen: the page stays 73 px down. "Day 14" is off the top, and so are the envelopes but for
     their last 11 px. At 390 by 800, "Day 14" and the envelopes' top third are behind the island.
     With `"best_stars":1` in the save, no village's name shows on an envelope at either size. Try
     this day again does the same. Scrolling up mends it.
3. **On a phone, the game's title covers a height.**
   - Input: the save `{"day_number":21}` at 390 by 800. Wait nine seconds, and touch nothing.
   - Right: "2,700" can be read or is left out, as it would be at a button or a sign.
   - Seen: it's under "Post" in "Balloon Post", and neither can be read. Day 1 does the same once
     the island is turned.

### For the owner to decide

- **Should an older save's hints suit the try that follows?** Open
  `{"day_number":13,"launches":[{"address":"pumice_green","settings":{"lift":9,"release":2,"parachute":1}}]}`,
  call it a day and try again. The hints ignore the marks and the tank that the new try has. Followed
  exactly, Pumice Green's and Lantern Head's arrive late and Great Kettle's broken, and the five
  need 17 kg of a 15 kg tank. It can happen only once to a player.
- **Should it be this easy to leave a day for good?** The report gives the focus to Start Day. So a
  second Enter 150 ms after Call it a day starts the next day, and so does an Enter that was meant
  for Release as the last parcel lands. At 390 by 800, a tap that was meant for Release can likewise
  hit Try this day again, and the report goes unread.
- **Should every report scroll into view?** When the gas runs out as in the ticket's case 3, at 390
  by 800 or 844 by 390, Start Day 14 shows and the words "Try this day again" are below the window.
- **Should Call it a day be further from Release on a phone?** It's 8 px below, moves by up to 57 px
  as the pencil's note and offer change, and can't be undone.
- **Should one bad launch cost every star?**
  `{"day_number":7,"earlier_stars":15,"launches":[{"address":"x"}]}` starts Day 1 with none, though
  its day and stars are whole. The player is told, as README.md says.
- **Should a tab that isn't saving say how to recover?** After a refused save, and a save in another
  tab, it plays on under the warning. Only a reload helps, and that lost its two deliveries.

### Tried, and found right

All of this was on the built site, in Chromium and in real time.

- Two random tries on each of the 72 published days, against a separate model: the ledger, marks,
  gas, hints, stars and ending, and the same report after a reload. Also the chart's directions and
  500 of the pencil's notes, on Days 1 to 20.
- The ticket's cases 1, 2, 3 and 5. Calling it a day with the fifth delivery in the air, and a try
  that ends while How to play is open.
- Double clicks and taps on Call it a day, 80 to 400 ms and up to 20 px apart, and a held Enter or
  Space. A double tap on the pencil's offer.
- Two tabs pressing at once, a frozen tab, the Back button, storage that's full or blocked, and saves
  that are empty, cut short or out of range.
- A tab on the build from before Call it a day. README.md says that a release there reopens an ended
  try, but here it didn't. That tab said "This game isn't being saved.", and the try stayed ended.
- Release stays in sight at the ticket's three sizes, on six days, for each envelope at 144 settings.
- No height touches a sign or a button, in 1,404 views: nine days, 26 angles, from the side and from
  above, at those three sizes.
