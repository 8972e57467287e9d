# Landing at the Clay Lick

This is a game for a web browser, about landing a scarlet macaw on a crowded riverbank to eat clay. You
trade speed for height, so that she runs out of both just at a free foothold. The softer she lands and the
paler the clay, the more she eats. You win by feeding her enough on five mornings of seven swoops each.

## Starting it

You need Stet, whose pages are experimental, and Node 22.15 or later. Run this, and open the address that
it prints. The game has only been tried in Chromium.

    stet run --watch

## Your first swoop

1. Press "Take wing". She glides toward the cliff, where a ring shows where she would land.
2. The cue at the foot of the screen says "No foothold there". Tap ↓ to lower the ring, a tap at a time,
   until the cue names a foothold, such as "Free: red earth" or "Taken: white clay". It takes a few taps.
3. Wait until the ring turns green and the cue says "Flare now!" Then hold ↑ until she lands. A flare
   spreads her wings to stop her, and time slows as she nears the cliff.
4. A card says "Perfect" or "Gentle", or "Squeezed in" if a neighbor had the foothold, and gives the grams
   that she ate. Those vary, since each season has its own seams of white clay.
5. Press "Come round again". This time, bank toward some free white clay, which pays the most.

| Key | What it does |
|-|-|
| ↓ or S | She dives, which lowers the ring. |
| ← → or A D | She banks. |
| ↑, W or Space | She flares, even if you're also holding a dive. |
| Esc | The game pauses and shows the help, or goes on. |
| G | The ring and the cue go off or on. |
| M | The sound goes off or on. |

The pads at the foot of the screen fly her by touch or mouse.

## What is proved, and what is only tested

It's proved that no two birds ever hold the same foothold, that the flock's count never changes, that a
bumped bird takes the nearest opening or flies off, and that a landing is judged at first contact. So are
her meals, and who wins a season. How she flies is only tested. So is all that the page shows, and how it
passes the keys and the time to the rules.

Each rule is given once below, either as **proved** for every input or as **only tested**. These commands
check them, and the second needs Chromium.

    stet prove
    stet test --scripts

## The rules

### Landing

| At first contact | What she does | Her bites |
|-|-|-|
| Gentle is up to 3.5 m/s and 35°. | She takes a free foothold. | She gets 9, or 12 for a perfect landing of up to 2.2 m/s. |
| | If it's taken, she squeezes in at the nearest opening, and moves nobody. | She gets 6. |
| Firm is up to 7.0 m/s and 60°. | She takes the foothold. If it's held, she barges in and bumps the row. | She gets 4. |
| Anything more is a crash. | She flushes the whole flock, even from bare clay. | She gets none. |

**Proved**

- A swoop stops at the first tick, or sixtieth of a second, that reaches the cliff. It's judged once, by
  the table, with her speed to the nearest tenth. Coming in slower or squarer never makes a landing harder.
- She hits the nearest foothold within 0.7 m of where she touches. With none, she slips off bare clay.
- Slipping, stalling short or hitting the river uses up a swoop. None of those disturbs anybody, and nor
  does flying or coming round again.
- Openings are sought on the same ledge alone, and of two that are equally near, the left one wins. In a
  bump, each bird between the hit and the nearest opening moves one step toward it, and nobody else moves.
- On a full ledge, a gentle landing bumps the row as a firm one does. The row moves toward the nearer end,
  or to the left from its middle, and just the bird at that end flies off. No other landing drives off a
  bird, short of a crash.
- A landing's counts of who moved and who left are true. Later swoops change neither it nor its path.

**Only tested**

- Her angle is how far her feet are from facing the clay squarely, so a late flare and a bank both add to
  it. It's judged to a degree, and both it and her speed are shown just as they're judged.
- From each of the 14 starts that a swoop can have, the tests' ways of flying lose energy at every tick,
  and end within half a minute. The footholds' places and the moment of a stall are only tested too.

### The flock

**Proved**

- No two birds ever hold the same foothold. The perched and the flying add up to 60, including her.
- A morning opens with 38 neighbors perched. Those who are perched or on the way never outnumber that,
  plus two for each swoop after the first.
- A neighbor takes three seconds to fly in. Until then she counts as flying, and her foothold is free for
  the cue, for a landing and as an opening. If it's held when she gets there, she turns away, and isn't
  counted as bumped or driven off. One who is bumped holds her new foothold at once.
- The neighbors never move the player. Left to themselves, no two leave their footholds in the same tick.
- A crash leaves nobody perched or on the way, and no neighbor sets out for four seconds.
- A ledge is wary exactly when she has moved or driven off a neighbor there this morning, or her latest
  swoop this morning was a crash. So every morning opens calm.

**Only tested**

- The neighbors shuffle a step at a time, and hold the new foothold at once. They keep that up while a card
  shows, and waiting there for a gap is fair play.
- They favor white clay, come back after a crash, and crowd in by two more each swoop. No two make for the
  same foothold. While the player is perched, she fills a place in the crowd.

### The clay

**Proved**

- A bite of white clay is 4 g, one of ochre is 2 g, and one of red earth is 1 g. Each of the eight ledges
  has one white step, from 2 to 6 of its 7, with ochre on both sides. No meal or night moves it.
- She eats exactly when she gets a foothold. She gets the table's bites, or half of them, rounded down, if
  the ledge was wary before she landed. They're never halved twice, and they're added to the morning once.
- Her bites are of the clay where she ends up while it lasts, and then of red earth, which never runs out.
  So on a taken foothold, a gentle landing can pay less than a firm one, and barging in is your choice.
- A perfect, gentle or squeezed landing beside her ledge's white step also gets a taste of it, and no
  other landing does. That's 2 bites, or 1 if the ledge was wary, and never more than the step has left.
  It doesn't matter who's on that step, or whether her ochre is eaten out. A taste moves nobody, and makes
  no ledge wary.
- Clay is never made or lost, even by a reload. A white or ochre foothold starts with 12 bites, loses just
  her bites and tastes, and regains 4 of its own clay overnight, up to 12.

**Only tested**

- Each season draws each ledge's white step afresh, and evenly.
- An eaten-out foothold counts as red earth, for the cue and for the neighbors' liking.

### The ring and the cue

**Proved**

- If the flock hasn't changed, a landing pays the grams that the cue works out for the foothold that she
  hits. That covers a perfect landing on a free foothold, and a gentle or firm one on a taken foothold. A
  squeeze ends at the opening that was found for the cue.

**Only tested**

- The cue shows those grams, and a pink arrow marks that opening. On a full ledge there's no arrow, and
  the cue says that it's full. With the ring turned off, none of this shows.
- The cue and the card say when a ledge is wary, and the card gives a taste a line of its own.
- Once the ring has a color, a level flare lands where and how it says. A scripted pilot follows it to a
  gentle landing on all 56 footholds from all 14 starts.

### The season

**Proved**

- She needs 40, 80, 120, 140 and 160 g on the five mornings, and no surplus carries over. A season is lost
  exactly when a morning's seven swoops fall short, and won exactly when the fifth morning's meet its need.
- A night passes only after seven swoops that met the need. There's no eighth swoop, and no sixth morning.

**Only tested**

- A season's total is the sum of its mornings. The best total, won or lost, is kept beside the best
  morning. A season that's given up doesn't count toward it.

### Saving

**Proved**

- If a save is accepted, the season has the clay and the landings that it was saved with, and so the same
  grams and wary ledges.
- A season is under way exactly when it's unfinished and a swoop of it has ended.

**Only tested**

- The season is saved at each swoop's start and end, and the title offers to continue it or start a new
  one. "New season" asks first if it's under way, and declining keeps it.
- After a reload, a swoop that had ended keeps its replay, and one in flight is flown again from the same
  start. The neighbors are seated afresh, as many as that swoop has, or are still away after a crash. A
  reload at a card goes on to the next swoop or the replay, and an ended season goes to its last replay.
- A true save is always accepted. A landing that lacks its taste is taken to be from an older version of
  the game, and keeps its grams.
- A save is checked each time that it's read. One that's unreadable or impossible starts a new season.
  It's impossible if this morning's steering doesn't lead to its landings, its landings don't add up to
  its clay, a count of birds is out of range, or it goes on past a morning that fell short.
- Damage to the season, the best scores or the two settings spares the others.
- If another tab plays on, this one goes back to the title, and offers that tab's season.
- If the browser can't save, play goes on under a notice. Once there's room, the best scores and the
  settings are saved no later than the season next is, and the notice goes when nothing is left unsaved.
- A saved best score never goes down. A setting that only another tab has changed stays as that tab left it.

### The keys

**Proved**

- The code that hears G and M changes no setting for a key in a flying key's place, whatever it types.

**Only tested**

- The flying keys go by their places on the keyboard, and don't fly her with Ctrl, Alt or Meta held.
- G and M go by the letter that's typed, or by their places in another alphabet, such as Russian. Turkish
  F has its G on a flying key, so there only the help's switch turns the ring off. Eleven layouts are tried.
- One press of Escape always pauses her in flight, even while a tooltip shows. So does leaving the window.
- Escape, G and M do nothing at the replay.

### Pictures and sound

These are all **only tested**. The tests read drawings at just a few pixels, and run the shelves, raised
wings, trails and debris without checking them.

- The cliff is painted wherever she can touch it. A bird is drawn perched just while she holds a foothold,
  and a neighbor is seen to reach hers as she gets it, or to turn away. The player holds hers from first
  contact, so she folds her wings there, and walks to an opening.
- A patch of clay shrinks as she eats. The ledge's edge has a lump for every four bites that are left, in
  front of any perched bird, and a hollow behind the bird for each lump that has gone.
- She leans over from her own foothold for a taste. If the card would hide that, the picture slides over.
- Wary birds stop eating and hold their wings up, each under an exclamation mark.
- In a wide window that's at most 544 pixels tall, the ledges are enlarged while she aims, to about twice
  the size at a swoop's start, and she keeps her own size. The cue, the card and a notice fit nine sizes
  of phone, and the notice stays clear of the controls and the cue.
- Each morning ends in a replay of overlapping wing shapes, which you can turn. It shows the clay as the
  morning left it, and shortens the long glide and enlarges the birds, to leave room for the flare.
- "Save picture" gives the whole replay as it was chosen at the press, however soon it's left, or says
  that it couldn't. Each picture is checked for paint before it's saved.
- If the browser's graphics restart, every picture comes back by itself, as it was.
- Nothing is heard while the sound is muted. Nothing checks how the sounds sound, and nobody has listened.

### The code itself

It's proved that a tick always comes to an end, and so does coming round again. No index, sum or
requirement in the rules' own code can fail, short of the count of ticks overflowing. Nothing on the page
can flush or bump the flock, except her own landing.

The proofs don't rule out a panic on the page, where Stet guards any index or sum that it hasn't proved.
Nor do they rule out an endless loop in seating a crowd or in looking ahead for the ring. Apart from the
checks of a save and a picture, no rule rests on a check at run time.

## Limits

- Panels may overlap the ledges at 568 by 280.
- With the browser's text at 24 pixels on a phone, panels may also cover her or the morning's need.
- A swoop that banks far off the lick may run off the replay's edge.
- Outside a swoop, Space presses a button or a switch that has the focus.
- While its own season is unsaved, a tab doesn't notice another tab playing on, and its next save replaces
  that tab's season.
- A careful edit of a save by hand may pass, such as one that calms a wary ledge. An older version of the
  game may not read a newer save.

## Finding your way in the code

The code is in site/src, and each file begins by saying what it's for.

- The rules and their claims are in rules/, which knows nothing about the page. The game is drawn by
  scene/, and its replay by replay/.
- game.stet has the state and the clock, keys.stet has the table of what each key does, and app.stet
  leads to the views.
- progress.stet saves the season, and profile.stet saves the best scores and the settings. A save keeps
  each swoop's steering and flies it again, so a change to how she flies would refuse saved seasons.
- Tests lie beside the code, and their shared helpers are in support/. A page test that depends on where
  the neighbors sit asks support/seating.tests for that. The scripts in the top folder's test/ play the
  built site in Chromium, for what a page test can't do.

The page uses Stet's look, data table, dialog, shortcuts, tooltips, notices, toasts, gestures and icons.
Shortcuts names G and M and draws the help's list of keys, but its listener isn't used, since it hears no
release of a flying key, and a tooltip would take Escape before it. Cards aren't toasts, since they have to
stay until the player goes on. The replay isn't a zoomable, since a drag turns it in three dimensions.
