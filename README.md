# Forward or Backward

This is a game that finds how little change you need to sense the direction of time. Grains hop about
beneath a waterfall, wearing a ledge back into a pool. You watch a short close-up, played forward or
backward, and call which it was.

A grain would rather fall than climb, so each hop is *evidence* of which way the clip is running. The
page knows the chance of every hop, and counts that evidence in *bits*, each of which doubles the odds.
The clips get fainter as you read them well. After twenty, the page tells you your *threshold*, which is
the evidence at which you're right three times in four. It compares you with an *ideal observer*, who
always calls the way that the evidence points.

## Running it, and playing a game

The page is written in Stet. Run these from the project's top:

    stet run --watch                  # serves it at http://127.0.0.1:8080
    stet prove --thorough             # proves the claims
    stet test --thorough --scripts    # runs the tests, which need Node 22.15 and Chromium
    stet release                      # writes the site to site/dist

To try a game, start the first of those, and open <http://127.0.0.1:8080/?ledge=11>.

1. Press Start. The camera moves in, and grains leap out of the pool and up onto the ledge. Watch again,
   or the R key, plays the clip once more.
2. Press Backward, or the ← key. (Forward is the → key.) The page says "Right.", and explains: "On balance,
   the grains climbed 170 steps and drifted 11 hops against the current, which makes 181 bits for backward."
3. The clip now plays as a *review*, which you can scrub through or reverse, to see what each hop was worth.
4. Press Next clip, N or Enter, and call the second clip. Its verdict says that it held only 84 bits.

A game takes about three minutes. Its results give your threshold and list every clip, and Challenge a
friend copies your result with a link to the same ledge. Your record keeps your games, in this browser.

## What is proved, and what is only tested

A proof covers every game that could be played, and a test covers only the ones that it tries.

**The game's logic is mostly proved.** The proofs cover a clip's frames and grains, the counting of its
evidence, which way the difficulty moves, which calls count, and what a call does to the record.

**What you see is only tested,** since no proof says what the page draws. Tests play whole games, and
read back the figures, the charts and the canvas's pixels. The fairness of the coins, the accuracy of
your threshold, the handling of presses and the use of the browser's storage are only tested too.

**A few things are checked as the page runs,** and most proofs don't rule out a crash or a search that
never ends. The page checks that each replayed hop is allowed. It also searches until it finds a clip
that has the right evidence and leaves the ledge's lip where it was.

Each rule below says how much of it is proved. One that names no proof has none.

## The rules

### Evidence

A nudged grain hops to the next column only if some number of coin flips all come up heads. It needs one
more flip for each *step* (half a grain) that it has to climb, and the current is worth a step. So a hop
is exactly 2ⁿ times as likely as the hop that undoes it, where n is the steps that it falls, plus one
with the current or minus one against it.

To make a clip, the game runs this simulation many times, with the water frozen and only the grains of one
short stretch moving. It chooses a run that has about the evidence it wants, which is the *take*. If the
ledge is too worn to give that much, the game goes on from a fresh one.

- **Every hop has a possible reverse,** so the water could have made any reversed clip. It's proved that
  the reverse is allowed, puts the same grain back and needs only a finite number of heads, and that only
  the coins decide whether a nudged grain hops. It's only tested that the coins are fair, and that every
  gap is nudged equally often both ways.
- **A hop's evidence is the flips that its reverse needs, less its own.** A clip's is the sum for its hops
  as they're shown, and reversing it changes only the sign. This is proved.
- **The evidence is right as often as its odds say.** The ideal observer goes by the hops alone, and ignores
  the grains' colors and which end is the likelier start. Left to itself, a 2-bit clip in a settled pool would
  point the right way little more than half of the time, and not 80%. So the game asks for *flukes*, which
  are real runs whose evidence points the wrong way, at just the right odds. It's proved that the check on a
  take would pass its reverse too, so it turns no fluke away. The odds are only tested, at 1 to 4 bits.
- **A review accounts for the clip's evidence.** It's proved to count each hop in the order shown, from zero
  to the clip's evidence. Its drift is proved to be the hops with the current less those against it, and
  to add up with its fall to that evidence. It's only tested that the fall is the height that the grains lost.

### A game

- **The same ledge and calls always give the same clips, scores and threshold.** Three whole games are tested
  against their recorded hops and figures. A link with `?ledge=` names the ledge of any game that's started
  from the first screen, and Play again chooses a new one.
- **Difficulty is set from the last clip's actual evidence.** If you follow that, the next clip with any
  evidence holds less, down to 1 bit. If you don't, it holds more, or at least 150 bits, as the first clip
  does. This is proved. How much more or less is only tested, as is that the clips settle near what a player
  can sense.
- **A clip with no evidence is a *blank*, and never counts for or against you.** It isn't one of the twenty,
  and has the same number as the clip after it. Its verdict says only that the ideal observer can't say.
  It's proved that the scorecard has your answer to every other clip, once, and that a blank leaves it as it
  was. It's also proved that the game looks for one only after five clips, and never twice running. How often
  it does is only tested, as is that your call on a blank makes no difference to later clips.
- **A fluke is scored by the truth,** for you and the ideal observer alike. But the difficulty and your
  threshold go by whether you followed the evidence.
- **Your threshold comes with a range,** since twenty calls place it only to within a factor of two or so.
  Tests show that the estimate finds the threshold of simulated players.
- **A game's *warm-up* never counts toward a threshold, your level or your progress.** Leaving out blanks,
  find the first three calls running that follow the evidence. If they begin by clip 6, the calls before them
  are the warm-up, and otherwise there's none. It's proved that a threshold or a level is worked out from just
  the scored calls after it. Results with a threshold say how long it was, if there was one. The clips, the
  scores and the list of clips take no notice of it.

### The picture

- **A reversed clip has exactly the same frames in the opposite order.** This is proved, down to the streaks,
  the still grains, the water and the camera. It's only tested that the page plays them from the start at an
  even pace, that only the grains and their streaks move, and that a reversed hop moves as a real one would.
- **No grain appears or vanishes.** It's proved that every frame has just the grains that the ledge began
  with, as does the first screen's waterfall however it's wound. A grain with any part in view is proved to be
  among those to paint, for any camera near the scene. It's only tested that each is painted in its place and
  color, even at the picture's edge, and that those that move stay in the picture.
- **A grain has a soft *streak* just while it's in the air,** in its own color, which follows its path and
  fades with distance. It's part of the frame, so it stays when you pause or scrub. A short one is broad and a
  long one tapers, and with more than four grains in the air they're all fainter. It's proved that streaks are
  made for just the grains whose hops are under way, each centered on its grain, and that the first screen's
  waterfall paints none. When a hop is under way, which frame gets which streaks, and how they look are only
  tested. How a collapse looks was judged only by eye.
- **A streak never hides a grain's face,** or a review's arrows and figures. It covers only the dark outline of a
  grain that's in the air, so that the two join. It's proved that every streak is painted before any face.
- **Chevrons point downstream in just the gaps where the current adds to a hop's evidence.** They're drawn
  only in the pool, and grains can hide them.
- **A small screen hides nothing of a review's picture, the list of clips or the record.** This is tested in
  windows from 320 pixels wide.
- **After a call on an upright phone, the picture, the verdict's headline and the button that goes on are in
  view.** The rest may need a scroll. This is tested at six sizes, down to 375 by 553 and 320 by 568.

### A clip's direction is secret

- **A coin decides the direction.** It's proved to be tossed once, after the take is chosen, and to be told
  nothing about the take, and the clip is played the way that it fell. It's only tested that it's fair for
  every kind of clip, and doesn't follow the toss before.
- **Until you call a clip, only its picture tells you about it.** It's proved that the game gives the page only
  the frames. Code for a screen won't compile if it reads the clip, calls it in a copy of the game, or asks
  where its grains or streaks are. It's only tested that the page's elements and text are the same for every
  kind of clip, as are the usual attributes and any that the code or the style sheet names.
- **A streak reaches as far ahead of its grain as behind,** a tenth of a second each way, since a tail would
  give the direction away. Tests show that its two ends are painted alike, and that a reversed clip's streaks
  lie where they would if the grains had really hopped that way.
- **A clip's timing doesn't mark its start.** It's proved that a take is one whole run of a length that's fixed
  beforehand, that it's timed and shown alike from both ends apart from rounding, and that the search's score
  ignores when its hops came. It's only tested that nothing but that score and the check chooses the take, and
  that timing is hardly a better guide than guessing, in takes of 0, 2, 8 and 25 bits and in whole games' clips
  of 8 bits or less.
- **The water doesn't mark a clip's start.** It's proved to pour over the lip at both ends, because of the
  check on each take. It's only tested that it's painted the same throughout.
- **A clip doesn't open where the last one closed.** Tests show that at least a quarter of the columns have a
  new grain on top.

### Presses

- **A clip is called only by a press that's made once it has begun,** whether by key, mouse or finger.
- **A double press counts once** on a button that changes the screen, calls a clip or goes on from one, and on
  Erase my record and its question. A tap or a click is dropped if it's within half a second and 100 pixels of
  the last one that counted, so a third that comes later is a new press. Keys always act at once.

### Your record

- **The record lists your latest 100 finished games,** newest first, and charts their thresholds. A row opens
  that game's results, and looking changes nothing. A game is dated by your own calendar at its last call. One
  that drops off the list, or was played before there was a list, still counts toward your best, your count and
  the numbering. It's proved that a game is added with the next number and just its own answers, and that the
  others stay, except that the oldest goes once there are 100.
- **Your best is your lowest threshold.** A best that an earlier version saved is kept unless a listed game is
  lower by today's rules.
- **Your *level* is one threshold from the calls of the latest five listed games that found one,** or of as many
  as there are. It's proved to take the last five that qualify, and to leave out their blanks. Which games
  qualify, and the figures themselves, are only tested.
- **Your *progress* compares your level with that of the five such games before,** once there are ten. You're
  keener or duller only if the two ranges neither overlap nor touch. It's proved that a change is reported only
  then, and in the right direction. It's only tested that it's always reported then, and which games are
  compared. Ranges whose ends are shown as the same figure, such as 1.68 and 1.72, count as touching, which can
  happen only below about 2 bits.
- **A game is *practice* if this browser called any clip on its ledge in an earlier game,** finished or not. The
  page says so, as does the text that Challenge a friend copies. The last 200 ledges are remembered. It's proved
  that a game's first call settles whether it's practice, remembers its ledge, and forgets another only if 200
  remain, and that practice never changes your list, your best or your count. It's only tested that the oldest
  ledge is the one forgotten, and that your level comes from the list.
- **One unfinished game is kept, from its first call.** Continue goes on from the first clip that you haven't
  called. The first call of another game gives it up for good, after a warning.
- **A continued or reopened game is the one that you played.** Only its answers are saved, so finding its clips
  again takes up to a few seconds, and a full record is about 120 KB. It's proved that each call adds just its
  own answer. It's only tested that replaying those gives the same game.
- **No clip of a game is called twice, and no game is recorded twice.** A tab whose game has gone on elsewhere,
  or been given up, says so and takes no more calls. It's proved that the record takes a call only from a tab
  that's up to date, never takes it again, and is unchanged by one that it refuses. It's also proved that only
  the twentieth call with evidence lists a game, and leaves nothing to continue. It's only tested that the page
  saves each call before it shows the verdict, even in a tab that missed the others' news.
- **Erase my record asks first.** It's proved to go ahead only after a yes, to clear the list, the best and the
  count, and to keep the ledges and the unfinished game. It's only tested that the question shows just from
  asking to answering, that asking stops a listed game that's still opening, and that the next game is number 1.

### When the browser can't save

- **The page says so, and you can still play a whole game in that tab.** Once there's room, its next call saves
  all that it couldn't.
- **A game that lost a call can't be continued** after a reload or in another tab, until a later save succeeds,
  since that would call clips twice. If any of its calls was saved, its ledge stays practice.
- **A tab that couldn't save undoes nothing that another tab has saved since.** Its game then stays unsaved, and
  isn't listed. It's proved that once that game is over, the tab goes by the other's list, count and unfinished
  game. It's only tested that it saves nothing until then, that its next game is kept like any other, and that
  its next saved call, or erasing, makes the lost game's ledge practice.
- **The record is shown as erased only if it is.** If the browser won't erase it, the page says so and goes on
  showing it, and no later save erases it.

## Limits

Stet's pages are experimental, and this one has been tried only in Chromium.

**The threshold can mislead.**

- Someone who needs more than five clips to learn has no warm-up, so all their early misses count, and they may
  get a poor threshold or none. Three lucky calls also end a warm-up, and any misses after them count.
- The warm-up leaves out real misses too, which flatters a player who finds the first clips hard. A simulated
  one who needs 67 bits throughout is typically told 58, and would be told 69 without it.
- A lucky guesser may get a threshold, in up to about one game in six. Of 1,000 that were simulated, 135 were
  given one, typically near 90 bits.

**A clip has hints that its evidence doesn't count.** The first figure is from 1,000 simulated games, and the
rest are from 600.

- A blank's grains may have drifted, and climbed as far to make up for it. Of 512 blanks with some drift,
  calling by the current got 74% right.
- Where there's evidence, hops come slightly early, which would call up to 54% of clips right. Blanks have no
  such lean.
- The rock's colored bands are tidier at the true start. That would call 51% of blanks right, 56% of clips of
  4 to 15 bits, and 90% or more of stronger ones.
- A clip is usually filmed soon after the last, on the same ledge. Someone who remembered the height of every
  column could call 56% of blanks right, and 64% of flukes.

**A save may not last.**

- A browser that's killed, and not closed, may lose its last minute of saves. A finished game can then be gone
  from the record, and be offered to continue from a clip whose answer you've seen.
- Two tabs that call within a few milliseconds of each other could both be heard, since a browser has no lock
  on its storage.
- A damaged record is dropped without a word. The page opens as if new, and no ledge is practice. If storage is
  cleared during a game, the page wrongly says that it was continued in another tab.
- The version of the page from before the record drops the list and the unfinished game at its first call. This
  one then says that those games were played before there was a list.
- If none of a game's calls could be saved, only that tab remembers its ledge, so a reload before it next saves
  forgets that the ledge is practice.

**The picture and the keys have small faults.**

- Where hops crowd together, a review may never show what one was worth. The total still counts it.
- In a collapse, one grain can hide another, for a fifth of a second or so.
- The waterfall may pour at a pothole. The lip is the first column that has lost two grains, and in about one
  game in 500 that's far upstream. The evidence is still exact.
- Phones are tested at the browser's usual size of text. With large text, a clip that's watched from the results
  can run off the screen, along with Close and Reverse it. A tap outside closes it.
- Enter doesn't go on once you've clicked the scrubber or the picture, and N doesn't on a Russian keyboard. Next
  clip still works.

## The code

It's all in site/src.

| Part | Files |
|-|-|
| The grains and their chances | bed, water, falls |
| Clips and their evidence | take, scout, clip, ledger |
| The game | game, scorecard, warm_up, threshold, records, draft, level, wording |
| Frames and the camera | motion, film, camera, reel |
| Painting | paint, paint_land, paint_water, paint_streaks, paint_marks |
| The page's state | navigation, session, replay, projector, keys, presses |
| Saving | saving, stored |
| Views | app, welcome, waterfall, play, screen, review, verdict, trail, results, curves, history, share, help, standing, record_screen, game_list, trend |

A file's tests are beside it. Those that span several files are named for their subject: erasing, old_saves,
other_tabs, practice, secrecy and unsaved. What the tests share is in helpers/, apart from a few helpers that
need a module's private names, and so stay in its own tests.

The page uses Stet's look, icons, dialog, shortcuts, toasts and data table. Stet has no part for charts, so
those are SVG. It leaves out widgets/tooltips, since nothing needs a tip but a chart's dots, and those have
SVG's own titles.
