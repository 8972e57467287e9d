# Landing at the Clay Lick

A game on a 2D canvas. Swoop a scarlet macaw up to a crowded riverbank, trading speed for height so
that she runs out of both just at a free foothold. A morning is seven swoops. It's scored by the clay
that she eats, and then replayed as overlapping wing shapes, which you can turn and save as a picture.

It's written in Stet, whose pages are experimental. It has only been tried in Chromium.

    stet run --watch    # serves the page, and needs Node 22.15 or later
    stet prove
    stet test           # the page tests need Chromium

## How to play

| Keys | |
|-|-|
| ↓ or S | Dive. The ring on the cliff shows where a flare would take her, and a dive lowers it |
| ← → or A D | Bank |
| ↑, W or Space | Flare. Start when the ring turns green, and hold it until she lands |
| Esc, G, M | Pause for help, fly without the ring, mute |

The pads at the foot of the screen fly her by touch or mouse. Time slows as she nears the cliff.

| At first contact | What happens | Bites |
|-|-|-|
| Gentle: up to 3.5 m/s and 35° | She takes a free foothold | 9, or 12 up to 2.2 m/s |
| | If it's taken, she squeezes in at the nearest opening | 6 |
| Firm: up to 7.0 m/s and 60° | She takes the foothold, and if it's held, bumps the row along | 4 |
| Anything more | A crash, which flushes the whole flock | 0 |

A bite of white clay is 4 g, ochre 2 g and red earth 1 g. The other birds like the white clay too.

## The rules that it keeps

These are proved, for every input, of the code in site/src/rules.

- **No two birds ever hold the same foothold.**
- **The flock's count never changes.** The perched and the flying add up to 60, including her.
- **A bumped bird takes the nearest opening or flies off.** Each bird between the hit and the ledge's
  nearest opening moves one step toward it, and nobody else moves. A bump only drives a bird off the
  end of a full ledge, and never drives off two.
- **A landing is judged from speed and angle at first contact.** A swoop stops at the first tick that
  reaches the cliff, and is judged once, by the limits above. Coming in slower or squarer never turns
  gentle into firm, or firm into a crash. Measuring that speed and angle is only tested.
- A gentle arrival on a ledge that has room moves nobody, and a crash leaves nobody perched.

These are only tested: the flight itself, including that she can't gain energy and that a swoop ends;
which foothold is in her reach; that the ring can lead her to both ends of every ledge on a first
swoop; the grams; and the controls, figures, drawings and saved scores of the page. The tests read
drawings at just a few pixels. They run the sounds, trails and debris without checking them, and
nobody has listened to the sounds.

## Where the brief was silent

- Her angle is how far her feet are from facing the clay squarely, so both a late flare and a bank add
  to it. Speed is judged to a tenth and angle to a degree, just as they're shown.
- Openings are looked for on the same ledge, and of two that are equally near, the left one wins.
- A firm arrival on a free foothold bumps nobody. A gentle one on a full ledge still gets in: the row
  makes room as for a firm one.
- Touching bare clay, stalling short or hitting the river uses up a swoop, and disturbs nobody. A crash
  on bare clay still flushes the flock.
- The replay shortens the long glide and enlarges the birds, to leave room for the flare.
- The best score and the two settings are kept in the browser. A morning in progress isn't.

## The code

In site/src, rules/ knows nothing about the page, scene/ draws the game, and replay/ draws the replay.
game.stet has the state and the clock, and the files beside it are the views and their input.

It uses Stet's look, data table, dialog, shortcuts, tooltips, gestures and icons. The flying keys don't
use shortcuts, which hears a press but not a release. Verdicts aren't toasts, since they have to stay
until the player goes on. The replay isn't a zoomable, since a drag turns it in three dimensions.
