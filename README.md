# Landing at the Clay Lick

A game on a 2D canvas. Swoop a scarlet macaw up to a crowded riverbank, trading speed for height so
that she runs out of both just at a free foothold. A season is five mornings of seven swoops. Each
morning is scored by the clay that she eats, and then replayed as overlapping wing shapes, which you
can turn and save as a picture.

It's written in Stet, whose pages are experimental. It has only been tried in Chromium.

    stet run --watch    # serves the page, and needs Node 22.15 or later
    stet prove
    stet test --scripts # the page tests and the scripts need Chromium

## How to play

| Keys | |
|-|-|
| ↓ or S | Dive. The ring on the cliff shows where a flare would take her, and a dive lowers it |
| ← → or A D | Bank |
| ↑, W or Space | Flare. Start when the ring turns green, and hold it until she lands |
| Esc, G, M | Pause for help, fly without the ring, mute |

The flying keys go by their places, and never switch the ring or the sound, so Turkish F has just the help's
switch for the ring. Otherwise G and M go by the letter typed. Where the keys in their places type letters
of another alphabet, as on Russian, those keys serve. Outside a swoop, Space still presses a button or a
switch that has the focus. One press of Escape always pauses her in flight, even while a tooltip shows.

The pads at the foot of the screen fly her by touch or mouse. Time slows as she nears the cliff.
In a wide window that's at most 544 pixels tall, the ledges are enlarged while she aims, to about twice
the size at the start of a swoop, and she keeps her own size.
If the browser can't save something, a notice says so, clear of the controls and the cue.
If the browser's graphics restart, every picture comes back by itself, as it was.
"Save picture" gives the whole replay as it was chosen at the press, however soon it's left, or says that
it couldn't.

She grabs for the nearest foothold within 0.7 m of where she touches. With none, she's on bare clay.

| At first contact | What happens | Bites |
|-|-|-|
| Gentle: up to 3.5 m/s and 35° | She takes a free foothold | 9, or 12 up to 2.2 m/s |
| | If it's taken, she squeezes in at the nearest opening | 6 |
| Firm: up to 7.0 m/s and 60° | She takes the foothold, and if it's held, bumps the row along | 4 |
| Anything more | A crash, which flushes the whole flock | 0 |

A bite of white clay is 4 g, ochre 2 g and red earth 1 g. The other birds like the white clay too.

She eats the clay where she ends up, so on a taken foothold a gentle landing can pay less than a firm
one. Barging in is the player's choice. While the ring is on a taken foothold, the cue gives the grams
for both, as the flock stands, and a pink arrow marks the opening where she'd squeeze in. On a full
ledge there's no arrow, and the cue says that it's full. On a free foothold, the cue gives the grams for
a perfect landing. With the ring turned off, none of this shows.

Openings are sought on the same ledge alone. A gentle landing on a full ledge still gets in: the row
makes room as for a firm one, and the end bird flies off.

A morning opens with 38 neighbors perched, and two more crowd in each swoop. A neighbor takes three
seconds to fly in. Until she gets there she counts as flying, and her foothold is free: for the cue,
for a landing, and as the nearest opening. If it's held by then, she turns away, and isn't counted as
bumped or driven off. One who shuffles a step, or is bumped, holds her new foothold at once.

### A taste of the white clay

A perfect, gentle or squeezed landing that leaves her on either step beside her ledge's white step also
gets 2 bites of that white clay, for 8 g on top of her meal. On a ledge that was already wary it's 1 bite.
It comes out of that step's bites, so it's just what's left there, and no red earth makes it up.
A firm landing gets none. It doesn't matter who's on the white step, or whether her own ochre is eaten
out. She leans over from her own foothold, which moves nobody and makes no ledge wary. The cue's grams
include the taste, and the card gives it a line of its own. If the card would hide her leaning, as on a
phone that's on its side, the picture slides over.

### The season

She needs 40, 80, 120, 140 and 160 g on the five mornings, and no surplus carries over. Falling short
ends the season, and meeting all five wins it. A morning always has its seven swoops. The best total,
won or lost, is kept beside the best morning. A season that's given up doesn't count toward it. The
neighbors keep shuffling while a card shows, and waiting there for a gap is fair play.

### The clay runs out

Each season draws each ledge's white step afresh, from steps 2 to 6 of its 7, with ochre on both sides.
A white or ochre foothold starts with 12 bites, and only her own bites use it up, including her tastes.
A meal's bites beyond what's left are red earth, which never runs out. An eaten-out foothold counts as red
earth, also for the neighbors' liking. Overnight each regains 4 bites of its own clay, up to 12.

Its patch shrinks as she eats. The ledge's edge has a lump for every four bites that are left, drawn in
front of any bird, and a hollow for each lump that has gone, drawn behind her. The replay shows the clay
as the morning left it.

### The flock remembers

A barge or squeeze that moves or drives off any neighbor makes that ledge wary for the rest of the
morning. That landing is paid as the ledge stood before it. A crash makes all eight ledges wary, for the
next swoop only. On a wary ledge she gets half her bites, rounded down, and they're never halved twice.
Every morning opens calm. The cue and the card allow for all this, and say when a ledge is wary.
Wary birds stop eating and hold their wings up, each under an exclamation mark.

### A reload keeps the season

The title offers to continue it or start a new one. A swoop that has ended stays, with its grams, its
effects and its replay. One in flight is flown again, and the neighbors are seated afresh. A save that
can't be read, or is impossible, starts a new season. The best scores and the two settings survive that.
With storage full, play goes on under the notice. Once there's room, the best scores and the settings are
saved no later than the season next is, and the notice goes when nothing is left unsaved. A saved best score
never goes down, and a setting that only another tab has changed stays as that tab left it.

"New season" asks first, if the saved season is unfinished and any swoop of it has ended. Declining keeps
it. A season that was saved before she could lean still continues, and its swoops keep their grams.

A reload at a card goes on to the next swoop, or to the replay. After a crash, the flock is still away.
A season that has ended continues to its last replay. A save is impossible if its steering doesn't lead to
its landings, its landings don't add up to its clay, or it goes on past a morning that fell short. A
landing that lacks its taste is taken to be from before she could lean. If another tab plays on, this one
goes back to the title, and offers that tab's season.

## Limits

- Panels may overlap the ledges at 568 by 280.
- With the browser's text at 24 pixels on a phone, panels may also cover her or the morning's need.
- A swoop that banks far off the lick may run off the replay's edge.
- While its own season is unsaved, a tab doesn't notice another tab playing on, and its next save replaces
  that tab's season.
- A careful edit of a save by hand may pass, and an older version of the game may not read a newer save.

## The rules that it keeps

### Proved

These hold for every input. All but the last two are about the game's rules, in site/src/rules. All that the
page shows of them, and how it passes on the player's keys and the time, is only tested. A tick is a
sixtieth of a second.

#### The flock

- **No two birds ever hold the same foothold.**
- **The flock's count never changes.** The perched and the flying add up to 60, including her.
- **No bird holds a foothold that she's still flying to.** A neighbor takes three seconds to fly in. She
  then gets the foothold that she made for, unless another bird holds it.
- A morning opens calm, with 38 perched. The neighbors who are perched or on the way never outnumber
  that, plus two for each swoop after the first.
- The other birds never move her. Left to themselves, no two leave their footholds in the same tick.

#### A landing

- **A landing is judged from speed and angle at first contact.** A swoop stops at the first tick that
  reaches the cliff, and is judged once, by the table above, with her speed to the nearest tenth.
  Coming in slower or squarer never turns gentle into firm, or firm into a crash.
- She hits the nearest foothold within 0.7 m, whenever there is one.
- A firm landing gets that foothold. A gentle one gets the ledge's nearest opening and moves nobody.
  On a full ledge, a gentle one bumps the row as a firm one does.
- **A bumped bird takes the nearest opening or flies off.** Each bird between the hit and the ledge's
  nearest opening moves one step toward it, and nobody else moves. Of two equal openings, the left
  wins. On a full ledge the row moves toward the nearer end, and just the bird at that end flies off.
- A crash leaves nobody perched or on the way, and no neighbor sets out for four seconds. Any other
  landing drives off one bird at most.
- She disturbs nobody by flying, stalling, splashing, slipping off bare clay or coming round again.
- A landing's counts of who moved along and who left are true. Later swoops change neither the landing
  nor the path that's kept with it.
- A ledge is wary exactly when she has moved or driven off a neighbor there this morning, or her latest
  swoop this morning was a crash.

#### The clay

- She eats exactly when she gets a foothold. She gets the table's bites, or half of them if the ledge
  was already wary. They're of the clay where she ends up while it lasts, and then of red earth. Their
  grams are added to the morning's once.
- **She has a taste exactly when she lands softly beside white clay that isn't eaten out.** Softly means
  perfect, gentle or squeezed. It's 2 bites, or 1 on a ledge that was wary, and never more than are left.
  Each bite adds 4 g. A taste moves nobody, and makes no ledge wary.
- **A landing pays the grams that the cue works out for the foothold that she hits,** if the flock hasn't
  changed. That covers a perfect landing on a free foothold, and a gentle or firm one on a taken foothold.
  A squeeze ends at the opening that was found for the arrow. That she hits the foothold that the ring
  marks is only tested.
- **Clay is never made or lost.** A white or ochre foothold has 12 bites, plus what the nights restored,
  less her bites and tastes of it. That's always from 0 to 12, even after a reload.
- Each ledge has one white step, from 2 to 6, with ochre on both sides. No meal or night moves it.

#### The season

- A season is lost exactly when a morning's seven swoops fall short, and won exactly when the fifth
  morning's meet its need. A night passes only after seven swoops that met the need. There's no eighth
  swoop, and no sixth morning.
- If a save is accepted, the season has the clay and landings that it was saved with, and so the same grams
  and wary ledges. That a true save is always accepted, even one from before she could lean, is only tested.
- A season counts as under way exactly when it's unfinished and a swoop of it has ended. That "New season"
  then asks first is only tested.

#### The code itself

- A tick always comes to an end, and so does coming round again. No index, sum or requirement in the rules'
  own code can fail, short of the count of ticks overflowing.
- Nothing on the page can flush or bump the flock, except her own landing.
- The code that hears G and M changes no setting for a key in a flying key's place, whatever it types.
  Which places those are is only tested.

### Where the proofs stop

They don't rule out a panic on the page, or an endless loop in seating a crowd or in looking
ahead for the ring. **These are only tested:**

- How she flies, when she has stalled, and the measuring of her angle. From each of the 14 starts that
  a swoop can have, the tests' ways of flying lose energy at every tick, and end within half a minute.
- Where the footholds are, that the seams are drawn evenly, and that the painted cliff is wherever she
  can touch.
- Adding up a season's total.
- That a save is written at each swoop's start and end, and reads back with the same paths and the same
  start. After a reload, that the bank has that swoop's crowd, or is still empty after a crash.
- That the best scores and the settings are saved once there's room, and undo nothing of another tab's.
- That a save is refused if this morning's steering doesn't lead to its landings, or a count of birds is
  out of range. A careful edit by hand can still pass, such as one that calms a wary ledge.
- The ring. A scripted pilot follows it to a gentle landing on all 56 footholds from all 14 starts, and
  once it has a color, a level flare lands where and how it says.
- That the other birds do shuffle, favor white clay, come back after a crash, and crowd in by two more
  each swoop.
- That a bird is drawn perched just while she holds a foothold, and that a neighbor is drawn reaching
  hers as she gets it, or turning away.
- The page: its clock, controls, figures, drawings, replay and saved scores, and that the cue, the card
  and a notice fit nine sizes of phone. That includes her leaning, the hollows, and the size of the
  ledges at 740 by 360. The tests read drawings at just a few pixels. They run the
  shelves, raised wings, trails and debris without checking them.
- That nothing is heard while the sound is muted. test/mute.mjs plays the built site in Chromium, and
  measures what would reach the speakers from the wind, a chime, a splash, a stall and a crash. Nothing
  checks how they sound, and nobody has listened.
- Which keys do switch the settings, which test/keys.mjs tries on eleven layouts, and that Escape pauses.
- That every picture comes back after the graphics restart. test/graphics.mjs crashes Chromium's graphics
  process on each screen, and compares the picture with that of a morning that had no crash.
- That a saved picture is the whole replay. test/picture.mjs leaves or changes the replay just after the
  press, and has the browser fail in four ways.

A save is checked each time that it's read, and a picture is checked for paint before it's saved. No other
rule rests on a check at run time. On the page, Stet guards any index or sum that it hasn't proved.

## Where the brief was silent

- Her angle is how far her feet are from facing the clay squarely, so both a late flare and a bank add
  to it. Speed is judged to a tenth and angle to a degree, just as they're shown.
- Of two openings that are equally near, the left one wins.
- A firm arrival on a free foothold bumps nobody.
- A full ledge loses the bird at the end that's nearer the hit, or the left end if she hits its middle.
- Touching bare clay, stalling short or hitting the river uses up a swoop, and disturbs nobody. A crash
  on bare clay still flushes the flock.
- She holds her foothold from first contact, so she folds her wings there, and walks to an opening.
- No two neighbors make for the same foothold. While she's perched, she fills a place in the crowd.
- The replay shortens the long glide and enlarges the birds, to leave room for the flare.

## The code

In site/src, rules/ knows nothing about the page, scene/ draws the game, and replay/ draws the replay.
game.stet has the state and the clock, and the files beside it are the views and their input. A save keeps
each swoop's steering and flies it again, so a change to how she flies would refuse saved seasons.

It uses Stet's look, data table, dialog, shortcuts, tooltips, notices, toasts, gestures and icons. The flying
keys don't use shortcuts, which hears a press but not a release. Nor does Escape, which a tooltip would
take first. Verdicts aren't toasts, since they have to stay until the player goes on. The replay isn't a
zoomable, since a drag turns it in three dimensions.
