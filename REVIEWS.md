# Reviews

## 2027-01-08, at 77d61ec

**No bug found.**

### What was tried

All of it was on the built site, in Chromium. Nothing was listened to, and no season was won.

- **Scoring.** A scripted pilot flew over 800 swoops by the keys, as far as the fifth morning, with reloads at
  random. The cue, card, tally, replay table, season total and best scores all matched a separate model of the
  clay, tastes, wariness and nights. The perched and the flying added up to 60 at every card.
- **Wild flying.** 63 swoops of random steering, in windows from 1 by 1 to 3840 by 2160, gave no panic, and no
  save was refused.
- **Saves.** A season that the build before the taste had played to morning 2 continued with its grams, and
  then earned tastes. Saves that were empty, cut short or out of range started a new season, and spared the best
  scores. A morning played through with storage blocked.
- **Two copies.** A page that came back by Back, and a tab that had been frozen, each went to the title and kept
  the swoops flown meanwhile.
- **Doing it twice.** Enter held on the last card, two saved pictures, and a double tap of up to 400 ms on "New
  season" or "See the morning", just where "Start a new season" then appears. None lost anything.
- **Controls and looks.** Keys after a pause, a night and the question, and a mouse let go off its pad. Pictures
  of the aim and the card at 740 by 360, 568 by 280 and 390 by 700, with her leaning each way on the first two.

### For the owner to decide

1. **There's no taste once the white step is eaten out.** One perfect landing on a calm white step takes all 12
   bites. A perfect landing beside it that morning then pays 24 g, where the ticket's "whenever" gives 32 g. The
   cue does say 24 g. It came up on 5 of one season's 35 swoops. This is README.md's open question.
2. **A best score that's set while storage is full isn't saved once there's room.** A season ended with 940 g and
   "That's your best season yet". Room was made, and the next season saved, but after a reload there was no best
   score. The notice showed until the reload.
3. **A rollback would cost players their seasons.** The build before the taste offers only "Take wing" for a
   season that has one, and replaces it without asking.
4. **A save that's edited by hand can pass.** Changing a barge's `"bumped":1` to `0` was accepted, and calmed its
   ledge. So was a changed speed on an earlier morning. README.md said that forged counts are refused.
5. **At 568 by 280, the cue lies across the lowest ledges** at a swoop's start, and the gauges can cover part of a
   ledge that she isn't aiming at.
6. **G does nothing on a Russian layout** (tried as a simulated key). The help has a switch for the ring.

## 2027-01-08, a second look, at b727560

**Two bugs found.** Neither touches the score or the save.

### Bugs

1. **After a graphics reset, the cliff is gone and the replay is blank.** A browser wipes its canvases when its
   graphics process restarts, as after a driver reset, and the page goes on running.
   - **Input.** Start Chromium with GPU canvases (here `--enable-gpu --use-gl=angle --use-angle=swiftshader
     --enable-gpu-rasterization --ignore-gpu-blocklist --enable-unsafe-swiftshader`). During a swoop, send the
     DevTools command `Browser.crashGpuProcess`. The canvas gets `contextlost` and then `contextrestored`. Do the
     same at a replay that has finished drawing, and press "Save picture".
   - **Right answer.** The picture comes back as it was. She can't aim at ledges that aren't drawn, and a saved
     picture should show the morning.
   - **What it did.** The cliff, its ledges and the forest vanished, and the birds sat in midair over the hills. Up
     close, each frame was smeared over the last. The next swoop had no cliff either, and a reload brought it back.
     The replay stayed blank until "Replay" was pressed, and "Save picture" gave a wholly transparent PNG, with no
     warning.
2. **Leaving the replay just after "Save picture" panics, and saves nothing.** It takes a quick hand and a slow device.
   - **Input.** At 1280 by 800 and double density, with the CPU throttled 4 or 6 times, wait a second into a replay.
     Click "Save picture", and 0.3 s later, "Fly the next morning". That failed 5 times of 5, and a gap of 0.6 s
     worked. Unthrottled, it failed with no gap, and worked with 0.1 s.
   - **Right answer.** The picture is saved, since that morning's replay can't be reached again.
   - **What it did.** No file came, and the next swoop began under "Something went wrong." The console had
     `nothing matches the CSS selector canvas#plate`. Play went on.

### What else was tried

All of it was on the built site, in Chromium, and much of the flying was on a scripted clock. Nothing was listened to.

- **A won season,** of 730 g, by a pilot who reloaded for better gaps. The finale and both best scores were right,
  also after a reload.
- **The ring.** 120 swoops steered at random and then flared level. Each landed as the ring and the last cue said,
  with 60 birds in all. In a separate model of her flight, all 56 footholds allow a perfect landing from all 14 starts.
- **Time.** A glide took the same 747 ticks at 30, 60, 144 and 240 frames a second. Half an hour of game time at a
  card kept the crowd and the memory steady. A season outlasted a restart of the browser.
- **Input.** Two fingers on the pads, a finger slid off one, Caps Lock, a key held through a pause, and Escape 22 times.
- **Damaged best scores and settings,** of eight kinds. The season continued, and both were saved afresh.
- **The replay.** Ticking and unticking swoops, and a morning of crashes, splashes and stalls from four angles.
- **Looks.** A long card with a taste on laptop, tablet and square windows, aiming on three phones, and large text.

### For the owner to decide

1. **With the browser's text at 24 pixels,** the sound button covers the morning's need at 390 by 700. At 740 by 360,
   the card hides her.
2. **Escape doesn't pause while a tooltip shows,** as when the mouse rests on the sound button. She flies on until a
   second press.
3. **On a Turkish F layout, the flare key at W also switches the ring,** since it types a G (tried as a simulated key).
4. **A swoop that banks all the way runs off the replay's edge,** so its last shape isn't seen from the opening angle.
