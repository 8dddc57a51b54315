# Reviews

## 2027-01-09, of 0a0d858

I read the rules, the state and the views, and played the built page in Chromium by key, mouse and finger, in
windows from 320 pixels wide. I tried held keys, double taps, odd `?ledge=` links, a record of 100 games, two
tabs calling at once, storage that was full, blocked, cut short or cleared, a killed browser and an older
build. I also ran 500 simulated games, by players from keen to guessing. None panicked, counted a blank, or
moved the difficulty the wrong way. I found nothing wrong with the evidence, the scores or the streaks.

### One bug: a double tap on Erase my record can erase it

- **Input.** On a phone held sideways (667 by 375), with 100 games listed, open Your record and scroll to
  the end. Tap Erase my record at (500, 295), and tap again 0.2 seconds later at (500, 265).
- **Right answer.** The question stays open, and nothing is erased. README.md says that erasing asks first,
  and nobody can read the question in that time. On the call buttons, the page takes a second press within
  half a second and 100 pixels to be part of the first.
- **What it did.** The second tap pressed the question's Erase, and all 100 games, the level and the best
  were gone for good.
- **How far it goes.** It also happened at 568 by 320, 640 by 300, 640 by 360 and 667 by 331, and upright at
  390 by 800 with a record from before there was a list, tapping (310, 440) and then (310, 470). The thumb
  has to slip: 30 pixels erased the record, and 25 or fewer didn't.

### For the owner to decide

I saw each of these, but they may be what you want.

1. **A killed browser lets clips be called twice.** I finished ledge 11 at speed, waited two seconds, and
   killed Chromium. The game was gone from the record, and the page offered "Continue at clip 9", whose answer
   I'd seen. README.md names this gap.
2. **A tab that once couldn't save may never save again, and then only seems to erase.** Lose one call to
   full storage, make room, and call a new game's first clip in a second tab. The first tab goes on saying
   that the browser can't save, though it can, and keeps no later game either. Erase my record there ends in
   "Your record is empty", but a reload brings the record back. Nothing says that a reload would help.
3. **A damaged record is dropped without a word.** With the end of the saved text cut off, the page opened
   as if new, and ledge 11 was no longer practice. Clearing storage during a game gives "It was continued
   in another tab", which isn't so.
4. **The build from before the record drops the list.** One call there (d1d9711) removed it, and today's
   page then said "Your earlier games were played before there was a list". README.md names this gap.
5. **A ledge isn't practice if none of its calls could be saved.** With storage full, I called five clips of
   ledge 11. After I'd made room and reloaded, a new game there wasn't marked as practice.
6. **A review may never show what a hop was worth.** In the first clip of ledge 11, a climb of 30 bits has no
   figure in any frame, though the total counts it. In six games, five clips lost a figure, all of 23 bits or more.
7. **In a collapse, one grain can hide another.** On ledge 14, call the first clip Forward. In the second,
   two grains look like one from frame 130 to 141. That fifth of a second was the longest in 30 games.

## 2027-01-09, of 0ae10af

This looked where the review above didn't. In Chromium I tried short phone windows, large text, forced colors,
six languages, twelve time zones (some unknown to the browser), keys after the focus had moved, the browser's
Back, presses while a game was opening, and a new build arriving during a game. I also ran 320 simulated games,
120 of them by a player who starts badly and then learns. The wait for a clip doesn't give away a fluke or a
blank, and a game that's begun in the build from before streaks goes on in today's.

### Three bugs

**1. Sixteen good calls in a row are "too near to guesses".**

- **Input.** Go against the first four clips, as someone might who's still learning, and follow the evidence
  of all the rest. On ledge 11 that's `FBBBFFBFBBFFFBFBFBBBFFB`, with blanks, where F is Forward.
- **Right answer.** A threshold, however wide its range, or at least a true reason for giving none. The player
  read every clip from 184 bits down to 1, which a guesser does once in 65,536 tries. SPEC.md promises to find
  how little they need, and README.md accepts that even a lucky guesser is told.
- **What it did.** It said "Time's direction got away from you. Your calls were too near to guesses", beside a
  score of 15 of 20. All 30 ledges that I simulated gave no threshold.
- **How far it goes.** With one miss fewer (`FBBFBFFBBFBFBFFBBBFBB`), it says "about 1.7 bits", as for a perfect
  game, and "probably between 1.7 and 717 bits".

**2. On a short phone, a call scrolls its review off the screen.**

- **Input.** In a touch window of 375 by 629, start ledge 11, and tap Backward.
- **Right answer.** The picture stays in view while the review plays. README.md says that a small screen hides
  nothing of a review's picture, in windows from 320 pixels wide.
- **What it did.** The page jumped down 347 pixels, and the review played to its end with none of the picture
  showing. To see it, I'd have to scroll up and play it again. That happened on five of the first six clips.
- **How far it goes.** It also happened at 375 by 553, 360 by 560 and 320 by 568, and in a practice game at
  390 by 664 and 360 by 640. Outside practice those last two were fine, and so was 390 by 800.

**3. The question about erasing vanishes unanswered, and comes back later unasked.**

- **Input.** In Your record, open a game, and press Erase my record while it's still opening. With a game of
  guesses, I had about two seconds for that, and 15 with the processor slowed six times.
- **Right answer.** The question stays until it's answered, or else it's dropped.
- **What it did.** The game's results replaced the question. I pressed Play again, finished a new game, and
  pressed Your record, which opened with "Erase your record?" over it. Back from the results brings it up too,
  and its Erase still works. Nothing is erased without that press.

### For the owner to decide

1. **With large text, a clip that's watched from the results runs off a phone.** With the browser's font at
   24 pixels, in a window 390 wide, the picture's right edge is cut off, along with most of Close and Reverse it.
   A swipe doesn't bring them in, though a tap outside closes the clip. At 20 pixels it overflows a window of 360.
2. **"N or Enter goes on" isn't always so.** Enter does nothing once you've clicked the scrubber or the picture,
   and the N key does nothing on a Russian keyboard. Next clip still works.
