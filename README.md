# Forward or Backward

A game about sensing the direction of time. Grains hop about beneath a waterfall, wearing a ledge
back into a pool. You see a short close-up, played forward or backward, and call which. The clips get
fainter as you read them well, and after twenty the page estimates how little evidence you need,
beside an ideal observer who knows the chance of every hop.

Press Start, and call each clip with the buttons or the ← and → keys. R plays it again, and N or
Enter goes on. After a call you can scrub through the clip, reverse it, and see what each hop was
worth. A link with `?ledge=7` starts on that ledge, so a friend gets your clips for as long as they
make your calls.

A game is *practice* if this browser called any clip on its ledge in an earlier game, finished or not.
The page says so, as does the text that Challenge a friend copies, and it changes nothing in your
record. The last 200 ledges that you played are remembered.

It's written in Stet, whose pages are experimental. It has been tried only in Chromium.

    stet run --watch                  # serves it at http://127.0.0.1:8080
    stet prove --thorough             # proves the claims
    stet test --thorough --scripts    # runs the tests, which need Node 22.15 and Chromium
    stet release                      # writes the site to site/dist

## Streaks

In every clip, a grain that's in the air has a soft streak in its own color, which follows its path
and fades with distance from it. A grain at rest has none, and nor does the first screen's waterfall.

- **It reaches as far ahead of the grain as behind,** a tenth of a second each way. A tail alone would
  either make a reversed clip's frames differ from the forward one's, or give its direction away.
- **It's part of the frame,** so it stays when you pause or scrub.
- **It's painted under every grain's face,** and under a review's arrows and figures. It covers the dark
  outline of a grain that's in the air, so that the two join.
- **A short one is broad, and a long one tapers.** With more than four grains in the air they're all
  fainter, so that a collapse doesn't smear.

## The warm-up

Newcomers often miss the first clips while they learn, and the calls can't show who was still learning.
So there's one simple rule. Leaving out blanks, find a game's first three calls running that follow the
evidence. If they begin by clip 6, the calls before them are its *warm-up*. Otherwise it has none.

The threshold is worked out from the calls after the warm-up, and the level and progress leave out each
game's own. Results with a threshold say how long it was, if there was one. The clips, the scores and the
list of clips take no notice of it. The rule has its limits:

- **Someone who needs more than five clips to learn has no warm-up,** so all their early misses count,
  and they may get a poor threshold or none.
- **Three lucky calls end a warm-up,** and any misses after them count.
- **It also leaves out real misses,** which flatters a player who finds the first clips hard. A simulated
  one who needs 67 bits throughout is typically told 58, and would be told 69 without the rule.

## Your record

- **The record** lists your latest 100 finished games, newest first and without practice, and charts
  their thresholds. A row opens that game's results. A game that drops off the list, or was played
  before there was one, still counts toward your best and your count, and so toward the numbering.
- **Your best** is your lowest threshold. Games that were listed before there were warm-ups follow that
  rule too, and a best that was saved then is kept unless one of them is now lower.
- **Your level** is worked out as one game's threshold is, from the calls of the latest five listed games
  that found a threshold, or as many as there are. Practice, warm-ups and blanks never change it.
- **Progress** compares it with the level of the five such games before, once there are ten. You're
  keener or duller only if the two ranges neither overlap nor touch.
- **An unfinished game** is kept from its first call, and Continue goes on from the first clip that
  you haven't called. Only one is kept. The first call of another gives it up for good, after a warning.
- **A call is final.** A tab whose game has gone on elsewhere, or been given up, takes no more calls.
- **Erase my record** asks first, and asking stops any listed game that's still opening. It keeps the
  remembered ledges and any unfinished game. If the browser won't erase the record, the page says so,
  and goes on showing it.
- **If the browser can't save,** the page says so, and you can still play a whole game. Once there's
  room, that tab's next call saves all that it couldn't. But if another tab has saved first, a game that
  lost a call stays unsaved, and isn't listed. The tab's next game is kept like any other, and its first
  saved call, or erasing, makes the lost game's ledge practice.

A game is dated by your own calendar when you make its last call. Only its answers are saved, so
Continue and opening a row find its clips again, which takes up to a few seconds. A full record is about
120 KB.

## Limits

- **A browser that's killed,** and not closed, may lose its last minute of saves. A finished game can
  then be gone from the record, and be offered to continue from a clip whose answer you've seen.
- **Two tabs that call within a few milliseconds** of each other could both be heard, since a browser
  has no lock on its storage.
- **A damaged record is dropped without a word.** The page opens as if new, and no ledge is practice.
  If storage is cleared during a game, the page wrongly says that it was continued in another tab.
- **The version of the page from before the record** drops the list and the unfinished game at its first
  call. This one then says that those games were played before there was a list.
- **A ledge may not be practice if none of its calls could be saved.** Only that tab remembers it until
  it next saves, so a reload before then forgets it.
- **A review may never show what a hop was worth,** where hops crowd together. The total still counts it.
- **In a collapse, one grain can hide another,** for a fifth of a second or so.
- **With large text, a clip that's watched from the results can run off a phone,** along with Close and
  Reverse it. A tap outside closes it.
- **N or Enter doesn't always go on.** Enter does nothing once you've clicked the scrubber or the picture,
  and N does nothing on a Russian keyboard. Next clip still works.

## What the owner has settled

- **Only one game is kept,** so two games at once can't both go on.
- **A game that lost a call can't be continued until a later save succeeds,** since that would call clips
  twice. If the browser fills up partway through a game, you can still play it to the end in that tab,
  but not after a reload or in another tab. Its ledge stays practice.
- **Ranges that are shown as touching do touch.** One that ends at 1.68 and one that starts at 1.72 are
  no clear change. That can happen only below about 2 bits.
- **A replayed ledge is practice.** A best that was saved before that rule is kept.
- **A lucky guesser may get a threshold.** About one game of pure guesses in six is accepted. Of 1,000
  that were simulated, 135 were given one, typically near 90 bits.
- **The waterfall may pour at a pothole.** The lip is the first column that has lost two grains, and in
  about one game in 500 that's far upstream. The evidence is still exact.
- **The [hints that remain](#hints-that-the-evidence-doesnt-count) are accepted,** and so is how flukes and blanks are chosen and scored.

## How evidence is counted

A nudged grain hops to the next column only if some number of coin flips all come up heads, and it
needs one more flip for each step (half a grain) that it has to climb. The current is worth a step.
So a hop is exactly 2ⁿ times as likely as the hop that undoes it, where n is the steps that it falls,
plus one with the current or minus one against it. That's its evidence in bits, and a clip's is the
sum of its hops'. The ideal observer calls the way that the sum points.

The brief left these open:

- **The ideal observer goes by the hops alone.** It has no view on which end of a clip is the likelier
  start, and it ignores the grains' colors. In a settled pool that would make it overconfident: left
  to itself, a 2-bit clip points the right way little more than half of the time, and not 80%. So the game asks
  for *flukes*, whose evidence points the wrong way, at just the odds that the evidence gives. Every
  clip is still a real run of the simulation.
- **A fluke is scored by the truth,** for you and the ideal observer alike. But the next clip's
  difficulty and your threshold go by whether you followed the evidence.
- **Your threshold** is the evidence at which you're right three times in four. Twenty calls place it
  only to within a factor of two or so, and the page gives that range.
- **A clip with no evidence doesn't count for you either,** and isn't one of the twenty. It has the
  same number as the clip after it.
- **When the ledge is too worn** to give the evidence that's wanted, the game goes on from a fresh one.
- **While a clip is filmed,** the water is frozen, and only the grains in one short stretch move.

## The rules, and how each is checked

To make a clip, the game runs the simulation many times, and chooses one run that has about the evidence
it wants. That's the *take*. A coin then decides which way it's played.

Three gaps apply to many of the rules:

- **No proof says what the page draws.** Tests play whole games, and read back the figures, the charts
  and the canvas's pixels.
- **No proof says that a save lasts.** If the browser is killed, or what it saved is damaged, games can be
  lost and clips called again.
- **Most proofs don't rule out a crash, or a search that never ends.** Some things are checked as the
  page runs: that each replayed hop is allowed, and that each take has the right evidence and leaves the
  lip where it was. The game searches again until a take passes.

### The picture

| Rule | Proved | Only tested |
|-|-|-|
| A reversed clip has exactly the same frames in the opposite order. | It has the forward clip's frames, streaks included, from last to first, with the same still grains, water and camera. | That the page plays them from the start, in order and at an even pace, that only the grains and their streaks move, and that a reversed hop moves just as a real one would. |
| No grain appears or vanishes. | Every frame of every clip has just the grains that the ledge began with, and so does the first screen's waterfall, however it's wound. A grain with any part in view is among those to paint, for any camera near the scene. | That they're painted, each in its place and color, even at the picture's edge, and that those that move stay in the picture. In a collapse, one can pass behind another for a moment. |
| A grain has a streak just while it's in the air. | Streaks are made for just the grains whose hops are under way, and each is centered on its grain. The first screen's waterfall paints none. | When a hop is under way, that each frame gets its own streaks, and their length, color and fading, before a call, in a review and from the record. How a collapse looks was judged only by eye. |
| A streak never hides a grain. | In each frame, every streak is painted before any grain's face. | That the faces show in their places and colors among streaks, and that a review's arrows are drawn over them. |
| Chevrons mark where the current runs. | Nothing. | That they point downstream in just the gaps where the current adds to a hop's evidence. They're drawn only in the pool, and grains can hide them. |
| After a call on an upright phone, the whole picture, the verdict's headline and the button that goes on are in view. The rest may need a scroll. | Nothing. | That they are for every kind of verdict, at six sizes down to 375 by 553 and 320 by 568, in practice too, at the browser's usual size of text. |
| A small screen hides nothing of a review's picture, the list of clips or the record. | Nothing. | That nothing overlaps the picture, and that the record's chart and each list's headings and columns are in view, in windows from 320 pixels wide. |

### Evidence and scoring

| Rule | Proved | Only tested |
|-|-|-|
| Every hop has a possible reverse. | The reverse is allowed, puts the same grain back, and needs only a finite number of heads. Only the coins decide whether a nudged grain hops. So the water could have made any reversed clip. | That the coins are fair, and that every gap is nudged equally often both ways. |
| The evidence comes from the hops' chances. | A hop's evidence is the flips that its reverse needs, less its own. A clip's is the sum for its hops as they're shown, and reversing it changes only the sign. The check on a take would pass its reverse too, so it doesn't turn flukes away. | That the evidence is right as often as its odds say, at 1 to 4 bits, in whole games. |
| A review accounts for the clip's evidence. | It counts each hop in the order shown, and its total runs from zero to the clip's evidence. Its drift is the hops with the current less those against it, and its fall and drift add up to that evidence. | That the fall is the height that the grains lost, and that the page shows these figures. Where hops crowd together, some may get no figure in the picture. |
| Difficulty is set from the clip's actual evidence. | Blanks aside, if you follow a clip's evidence, the next holds less, down to 1 bit. If you don't, it holds more, or at least 150 bits, as the first clip does. The game looks for a blank only after five clips, and not just after another. | How large each step is, how often there's a blank, and that the clips settle near what a player can sense. |
| Clips with no evidence never count against you. | Calling one leaves the scorecard exactly as it was. The card has your answer to every other clip, once. | That the page's scores and threshold come from that card, and that your call on a blank makes no difference to later clips. |
| Your threshold is where you're right three times in four. | Nothing. | That the estimate finds the threshold of simulated players. |
| Warm-up calls never count toward your threshold or level. | The warm-up is just the calls before the first three running that follow the evidence, if those begin by clip 6. A threshold or a level is worked out from all the calls after each game's warm-up, and no others. | That the page shows those figures, and that a game with no warm-up has the threshold that it had before this rule. |
| The same ledge and calls always give the same clips, scores and threshold. | Nothing. | That three whole games match their recorded hops, scores and thresholds. |

### Keeping a clip's direction secret

| Rule | Proved | Only tested |
|-|-|-|
| A coin decides each clip's direction. | It's tossed once, after the take is chosen, and is told nothing about the take. The clip is played the way that it fell. | That it's fair for blanks, flukes, faint clips, strong ones and first ones, and doesn't follow the toss before. |
| A streak doesn't tell which way a clip was filmed. | Nothing. A reversed clip is proved to have the same streaks, but a telltale tail would pass that too. | That they lie where they would if the grains had really hopped that way, and that a streak's two ends are painted alike. |
| A clip's timing doesn't mark its start. | A take is one whole run, whose length is fixed beforehand. It's timed and shown alike from both ends, apart from rounding. The score that the search gives a run ignores when its hops came, and the check on a take would pass its reverse too. | That nothing but that score and that check chooses the take. That when the hops come is hardly a better guide than guessing, in takes of 0, 2, 8 and 25 bits, and in whole games' clips of 8 bits or less. |
| A clip doesn't open where the last one closed. | Nothing. | That at least a quarter of the columns have a new grain on top. |
| The water doesn't mark a clip's start. | It pours over the lip at both ends of every clip, since a take is used only if it passes that check. | That it's painted the same throughout. |
| Until you call a clip, only its picture tells you about it. | Until then, the game gives the page only the frames. Code for a screen won't compile if it reads the clip, calls it in a copy of the game, or asks where its grains or streaks are. | That the page's elements, text and attributes are the same for forward and backward clips, blanks and flukes. That covers the usual attributes, and any that the code or the style sheet names. |

### Presses

| Rule | Proved | Only tested |
|-|-|-|
| A clip is called only by a press made once it has begun. | Nothing. | That an arrow, the mouse or a finger that went down earlier doesn't call it, and that a fresh press does. |
| A double tap or double click on a call leaves its verdict showing, and one on See your results leaves those. | Nothing. | That it does, for calls at six sizes of window. The second press is dropped if it's within half a second and 100 pixels of the first. Keys always go on at once. |
| A double tap or double click on Erase my record leaves the question open. | Nothing. | That the second press is dropped in the same way, wherever it lands on the question's buttons, at four sizes of window. A third, more than half a second after the first, is a new press. |

### The record

| Rule | Proved | Only tested |
|-|-|-|
| Practice never changes your list, your level, your best or your count. | A game is practice just if its ledge is remembered at its first call, and it stays that way. That call remembers the ledge, and forgets another only if 200 remain. No call in practice changes the list, the best or the count. | That the page says which games are practice, across reloads and tabs, that the level comes from the list, and that it's the oldest ledge that's forgotten. |
| No clip of a game is called twice, and no game is recorded twice. | The record takes a call only from a tab that's up to date with the game, and a refused call changes nothing. It never takes the same call again, or any in a game that's finished or given up. Only a game's twentieth call with evidence lists it, and that leaves nothing to continue. | That the page saves each call before it shows the verdict, even in a tab that missed the others' news. That it warns before giving up, that a stopped tab gives the right reason, and that a game that lost a call can't be continued. |
| The record lists your latest 100 games. | A game is added with the next number and just its own answers. The others stay, except that the oldest goes once there are 100. | That the page shows them newest first, with the right dates, figures and chart, that the best is the lowest threshold, and that looking changes nothing. |
| Your level is from five games' calls, and never from blanks. | Of the games that qualify, it takes the last five, or all if there are fewer. It's worked out as one game's threshold is, from just their calls on clips with evidence, after their warm-ups. | That the games that qualify are the listed ones that found a threshold, and the figures themselves. |
| You're keener or duller only if the ranges are apart. | A change is reported only if one range ends below the start of the other, and in the right direction. | That it's reported when they are, which games are compared, and that it waits for ten with a threshold. |
| Erasing asks first. | Erase my record goes ahead only after a yes. It clears the list, the best and the count, and leaves the ledges and the unfinished game as they were. | That the question shows from when it's asked until it's answered, and at no other time. That the page then shows none of what was erased, and numbers the next game 1. |
| The record is shown as erased only if it is. | Nothing. | That the page and the browser's storage agree after erasing, with storage full or not, in a tab that has lost a call and whatever another has done since. That no later save carries out an erasure that failed. |
| A tab that couldn't save keeps its next game, and undoes nothing that another tab saved. | If another has saved meanwhile, then once its own game is over it goes by the other's list, count and unfinished game. | That it saves nothing until then, that the next game is saved once there's room, and that the lost game's ledge is remembered. |
| A continued or reopened game is the one that you played. | Each call adds just its own answer to those that are kept. | That replaying those answers gives the same clips, scores and threshold. |

### Hints that the evidence doesn't count

The first figures are from 1,000 simulated games, and the rest from 600.

- A blank's hops cancel out, but its grains may still have drifted, and climbed as far to make up for
  it. Of 512 blanks with some drift, calling by the current got 74% right. So a blank's verdict says
  only that the ideal observer can't say.
- Where there's evidence, hops come slightly early, which would call up to 54% of clips right. In
  blank clips there's no such lean.
- The rock's colored bands are tidier at the true start. That would call 51% of blanks right, 56% of
  clips of 4 to 15 bits, and 90% or more of stronger ones.
- A clip is usually filmed soon after the last, on the same ledge. Someone who remembered the height
  of every column could call 56% of blanks right, and 64% of flukes.

## The code

It's all in site/src, with each file's tests beside it.

| Part | Files |
|-|-|
| The grains and their chances | bed, water, falls |
| Clips and their evidence | take, scout, clip, ledger |
| The game | game, scorecard, warm_up, threshold, records, draft, level, wording |
| Frames and the camera | motion, film, camera, reel |
| Painting | paint, paint_land, paint_water, paint_streaks, paint_marks |
| The page's state | navigation, session, replay, saving, stored, projector, keys, presses |
| Views | app, welcome, waterfall, play, screen, review, verdict, trail, results, curves, history, share, help, standing, record_screen, game_list, trend |

The page uses Stet's look, icons, dialog, shortcuts, toasts and data table. Stet has no part for
charts, so those are SVG. It leaves out widgets/tooltips, since nothing needs a tip but a chart's
dots, and those have SVG's own titles.
