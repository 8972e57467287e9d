# Reviews

## 2027-01-08, at 77d61ec

**No bug found.**

### What was tried

All of it was on the built site, in Chromium. Nothing was listened to, and no season was won.

- **Scoring.** A scripted pilot flew over 800 swoops by the keys, as far as the fifth morning, with reloads at
  random. The cue, card, tally, replay table, season total and best scores all matched a separate model of the
  clay, tastes, wariness and nights. The perched and the flying added up to 60 at every card.
- **Wild flying.** 63 swoops of random steering, in windows from 1 by 1 to 3840 by 2160, gave no panic, and no
  save was refused.
- **Saves.** A season that the build before the taste had played to morning 2 continued with its grams, and
  then earned tastes. Saves that were empty, cut short or out of range started a new season, and spared the best
  scores. A morning played through with storage blocked.
- **Two copies.** A page that came back by Back, and a tab that had been frozen, each went to the title and kept
  the swoops flown meanwhile.
- **Doing it twice.** Enter held on the last card, two saved pictures, and a double tap of up to 400 ms on "New
  season" or "See the morning", just where "Start a new season" then appears. None lost anything.
- **Controls and looks.** Keys after a pause, a night and the question, and a mouse let go off its pad. Pictures
  of the aim and the card at 740 by 360, 568 by 280 and 390 by 700, with her leaning each way on the first two.

### For the owner to decide

1. **There's no taste once the white step is eaten out.** One perfect landing on a calm white step takes all 12
   bites. A perfect landing beside it that morning then pays 24 g, where the ticket's "whenever" gives 32 g. The
   cue does say 24 g. It came up on 5 of one season's 35 swoops. This is README.md's open question.
2. **A best score that's set while storage is full isn't saved once there's room.** A season ended with 940 g and
   "That's your best season yet". Room was made, and the next season saved, but after a reload there was no best
   score. The notice showed until the reload.
3. **A rollback would cost players their seasons.** The build before the taste offers only "Take wing" for a
   season that has one, and replaces it without asking.
4. **A save that's edited by hand can pass.** Changing a barge's `"bumped":1` to `0` was accepted, and calmed its
   ledge. So was a changed speed on an earlier morning. README.md said that forged counts are refused.
5. **At 568 by 280, the cue lies across the lowest ledges** at a swoop's start, and the gauges can cover part of a
   ledge that she isn't aiming at.
6. **G does nothing on a Russian layout** (tried as a simulated key). The help has a switch for the ring.
