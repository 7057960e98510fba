# Fire at the Masthead

A brief flash tends to look as if it trails a moving thing that it was really level with. This page
measures that in your own eyes, on a rolling ship at night, in about four minutes.

Hold your eyes on the bright star. When a blue spark flashes, say whether it was left or right of the
masthead lamp, with the buttons or the ← and → keys. ↓ says that you missed it, and Escape pauses.
If you press the wrong side in a watch, press the other one before the next spark flashes.
After some practice there are three watches of 16 sparks, at 3, 5 and 7 m/s. Then comes a storm whose
sparks are placed to look attached to the mast, its frames frozen to show the gaps, and your reading.
You can skip the storm at any point. Those three watches are a round, and you can stay out for two more
rounds to sharpen the reading.

    stet run --watch    # serves it at http://127.0.0.1:8080
    stet prove          # proves the claims
    stet test --scripts # runs the tests, of which the page's need Chromium
    stet release        # writes the site to site/dist

It's written in Stet and needs Node 22.15 or later. Stet's pages are experimental, and this one has
only been tried in Chromium, by simulated players. It's a demonstration and not a clinical test.

## The rules that it keeps

A voyage is one player's run, from the first screen to the last. A spark's offset is its gap from the
mast, in milliseconds of the mast's travel. A level is the offset at which a spark looks to be right on
the mast, and a liking is a preference for one side. A spark is stuttered if the picture stalls for
over 80 ms just after it.

These limits apply to every rule below.
- The proofs stop short of the screen. What's painted and shown, and what each button and key does, is
  only tested.
- The proofs say which answers a figure is worked out from. The working itself is only tested: each
  level, the margin, and the offset that's chosen for the next spark.
- They trust the page's runtime, whose model is experimental, and most say nothing about a call that
  panics.

**The truth is where the mast was in the very frame that had the spark.**
- Proved: a spark's offset is exact, and is measured from the masthead in its own frame. The mast comes
  into that frame at the watch's full speed. Each frame is sent to be painted before it's judged.
- Proved: an answer to a watch's question is kept once, with its side and with the sea, direction and
  offset of the last spark. Only putting a slip right or dropping a further round alters it. Practice
  adds no answer, and nor does a press with no question up, though until the next spark that can change
  the latest answer.
- Proved: a spark that's missed, paused over or stuttered never counts.
- Once the tab has been hidden, no answer can be given or changed for an earlier spark. That's proved
  from the moment when the hiding is noticed. That it's always noticed, however brief, is only tested,
  and so is the 1.5 seconds that the player then has to find the star.
- Proved: a storm keeps each spark's own frame, unless it's paused over, hidden or stuttered. Those
  frames are in the gale, at the gale's level for their direction, or at no offset in a storm with no
  gaps.
- Checked on every frame, as the page runs: that a spark has the sea and offset that the practice, watch
  or storm wanted. The proofs about answers and storms rest on that, and the picture would stop if it
  failed.
- Only tested: that a sweep in which the sea changes gets no spark, that the lamp and the spark are
  painted where the frame says, and that the frozen frames have the gaps that were painted live.

**A changed answer counts once, as the side that was pressed last.**
- Proved: a change gives the latest answer its new side, keeps its offset, and touches no other answer
  and no reading. The answers and the search are then just as if that side had been pressed first.
  Pressing the side that already stands changes nothing.
- Proved: an answer can be changed until the next spark is drawn, a pause or a hidden tab, and never
  after, whatever becomes of that spark. From then until a question is up, a press changes nothing.
  A practice answer can't be changed, and nor can the answer that ends a watch.
- Proved: a change starts a rest. That the rest lasts for half a second is only tested.
- Only tested: that the reading, the chart and the log then come out as for a player who never slipped,
  that a held key changes nothing, which side is lit, and that the buttons are dim between questions.

**Leftward and rightward sweeps are equally frequent, so a side preference can't pass for lag.**
- Proved: a round has each of the three watches once. A watch ends with eight answers for each direction,
  and neither direction is ever more than two ahead. A storm ends with three sparks each way.
- Proved: each sea has a level for each direction, from that direction's own answers. The sea's lead is
  half the difference of the two, and the voyage's is the mean of the three seas', each to within a
  millisecond.
- Proved: a player who takes no notice of the direction has a lead of exactly zero, in the log too, and
  the headline gives no figure. That means one whose sparks at the same offset always get the same
  answer within a watch, such as someone who only ever presses one button.
- A first round goes unread, as too one-sided, if 14 of a watch's 16 answers are the same side. That's
  proved when all 16 are. That the line falls at 14 is only tested.
- Proved: "You showed no clear liking." is given just when the mean liking is within the margin and the
  answers aren't too one-sided.
- Proved: the headline only says ahead or behind if the lead is beyond its margin, and then it gives
  that lead. The log gets the same lead and margin, unless the answers went unread.
- Only tested: that an eye with no lead, whose answers vary and favor one side, is told of a lead in at
  most one voyage in twenty, and a guesser in at most one first round in ten.
- Only tested: that a real lead is found, and that the page shows and logs the findings of the voyage
  that was just sailed. For a sharp eye with a lead from -40 to 90 ms and a liking of up to 30, each
  watch is within 16 ms.

**A storm claims no fit that it hasn't got.**
- Proved: the storm that follows the watches counts as fitted just when the answers were read and the
  gale's mean lead is within 30 ms of the voyage's, either way. That's judged afresh after each counted
  round. So the sparks in a fitted storm's frozen frames are, on average, within 31 ms of that lead.
- Proved: if the answers were read and the gale is further out, the storm and the reading both count as
  rough, because the gale disagreed. After answers that are too mixed, the storm counts as a rough guess
  for that reason. Both of those storms still use the gale's levels. After answers that are too
  one-sided, no storm has gaps.
- Only tested: the words that say so, on its warning, over its frozen frames and in the reading, and
  which storms the last screen offers. A gale that disagreed changes no headline, figure, log or offer.
- Sixteen answers can't always show a guess, so some guessed gales pass this rule, and some honest ones
  fail it. After two sharp watches with a lead of 60, about three gales of coin tosses in ten pass. An
  honest gale can fail by luck, or because the eye's lead really does change with the speed.

**The reading comes from every answer in the rounds that counted, and from no other.**
- Proved: it has eight answers for each sea, direction and counted round, and there are at most three
  rounds. A further round keeps the earlier answers, and each search goes on from them.
- Proved: the reading only changes when a round is finished. The one that it replaces is kept, for
  "Before this round".
- Proved: a player can stay out just when fewer than three rounds have counted, and they're either on
  the last screen with answers that aren't too one-sided, or on the storm's warning with answers that
  are too mixed. Staying out never leaves a reading that's too one-sided.
- Only tested: that a further round is dropped just when it's too one-sided, that the margin uses
  every round, and the offer, the count and "Before this round" as the page shows them.

**Once a round has counted, the reading can always be reached, and no storm or dropped round changes
it.** That lasts until a reload, "Start over" or "Sail again", which leave only its entry in the log.
- Proved: skipping the storm, or going back from a further round, always leads straight to the last
  screen, paused or not.
- Proved: the last screen holds the frames of one finished storm, three each way, from the present
  reading, or after a skip none at all. A dropped round brings back the ones that were left.
- Only tested: that "Skip to your reading" is on the warning and in every storm, however slow the
  picture is, and that "Back to your reading" is on a further round's briefings and in its pauses, and
  asks first if the round has answers.

**The log has at most one entry for a voyage, which is its latest reading.**
- Proved: writing a reading takes out that voyage's entry, and puts the new one on top if the answers
  were read. The others keep their figures and their order, though only ten entries are kept.
- Only tested: that each voyage has an id of its own, in any tab, and that the page writes to the log
  just when a round counts.

**Sparks stay small and well separated in time.**
- Proved: any two sparks are at least 1.5 seconds apart, by the browser's frame times, so none lasts for
  two frames. That holds across a pause, a start over and a replayed storm. Frozen frames are still
  pictures, and don't count.
- Only tested: that the painted sparks are as far apart, across each of those three, that a live
  spark's halo is at most a twentieth of the window's shorter side, that it lights nothing else, and
  that sparks do keep coming.

**After each round, the margin holds the true lead in at least nine voyages out of ten.** This is only
tested, on 2,000 simulated voyages for each of seven eyes, and again on just those in which the margin
is shown. The eyes press the wrong button once in fifty. An eye's blur is the offset that it gets right
about three times in four. The test has leads of up to 130 ms with blurs from 8 to 35 ms, and a lead of
80 with a blur of 50, which only just passes in its first round.

It doesn't hold beyond that range. A large or blurred lead reads low, as 130 ms with a blur of 50
reads about 100 after one round, and the margin that's shown to that eye then holds about three times
in four. It also falls short as a level nears the widest offset, and for a lead beyond that offset,
staying out narrows the margin around a figure that's too low. A liking pushes one level further out,
so a sharp eye with a lead of 115 ms and a liking of 70 ends at 102 ± 5. Once a level reads 145 ms, a
headline's figure comes with a warning that it may be more. The first screen, the list of voyages and
"Before this round" then say "or more", or "or further behind" of a negative lead, which is only
tested. An entry that was saved without that mark gets no such words.

**Staying out is worth the time, and can't manufacture a lead.** An eye with a lead of 40 ms and a blur
of 35 gets a figure after two rounds in at least three voyages out of four. An eye with none, and a
blur of up to 50 ms, gets one after any of its three rounds in at most one voyage in twenty. Both are
only tested, on 2,000 voyages for each eye.

This table is from 10,000 other voyages for each eye, which always stays out, and stands a dropped
round again. Three figures are for after one, two and three rounds.

| Lead | Blur | Gets a figure, % | After any round, % | The margin that's shown holds, % |
|-:|-:|-|-:|-|
| 0 | 8 | 0.5, 0.2, 0.1 | 0.8 | 99, 99, 99 |
| 0 | 18 | 1.4, 1.3, 0.6 | 2.8 | 98, 98, 99 |
| 0 | 35 | 1.7, 1.3, 0.7 | 2.8 | 97, 98, 99 |
| 0 | 50 | 2.1, 1.7, 1.2 | 3.6 | 96, 97, 98 |
| 10 | 8 | 25, 61, 80 | 87 | 99, 99, 99 |
| 40 | 35 | 48, 80, 92 | 94 | 96, 97, 98 |
| 80 | 50 | 47, 65, 73 | 82 | 90, 95, 96 |
| 130 | 35 | 65, 88, 94 | 97 | 93, 99, 99 |
| 130 | 50 | 43, 65, 74 | 81 | 78, 95, 99 |
| 170 | 25 | 85, 99, 100 | 100 | 41, 19, 17 |

The chart is proved to be given a dot for each answer, and its axis to reach every spark and level. The
rest of it, the captions and the table are only tested.

## Putting a slip right

- In a watch of any round, from an answer until the next spark is drawn, pressing the other side
  changes that answer, by key or by button, as often as the player likes. It counts once, as the side
  that was pressed last.
- The new side lights up in place of the first. The pips and the prompt stay as they are, and the
  buttons are dim between questions, for screen readers too.
- Pressing the side that stands does nothing, and nor does a key that's held down.
- After a change the player has half a second to find the star.
- The next spark makes an answer final, even if that spark is stuttered. A press after that, with no
  question up, does nothing: no side lights up, and the spark gets its question unless it was stuttered.
- A pause makes an answer final. So does hiding the tab, since no answer counts for a spark from before
  that. A stall before the next spark doesn't.
- The answer that ends a watch is final, and so is a practice answer.

## Staying out

- The last screen offers "Stay out for 48 more sparks", and so does the storm's warning if the answers
  are too mixed. There's no offer after one-sided answers, or once three rounds have counted.
- A further round is the three watches again, with no practice. Each search goes on from its earlier
  answers. The browser asks before leaving once the round has an answer.
- Finishing it leads to the storm's warning. The reading and the storm then come from every counted
  round together, even if that makes them too mixed, and from no other answer.
- "Back to your reading" drops the round. So does a watch with 14 of its own 16 answers alike, or a
  round that ends with the voyage's mean liking at 100 ms or more. A dropped round changes neither the
  reading, the storm nor the log, and doesn't use up one of the three.
- "That round was too one-sided to count." heads the last screen until the player next leaves it. It
  doesn't come back with "Back to your reading", where it would seem to speak of the wrong round.
- The margin spans 2 standard errors after one round, 2.2 after two and 2.5 after three, since each
  round is another chance of a false lead. Sparks are placed in the same way in every round.
- After a further round, each of the chart's dots is a step below the one before it, so none is hidden.
- Entries in the log that were saved without a count of sparks had 48.

## What the brief left open

- Each direction has its own search for the offset that looks level. The lead is the part of the two
  offsets that changes sign with the direction. Offsets go up to 160 ms of the mast's travel.
- A spark that's missed, paused over, or followed by a frame more than 80 ms late doesn't count, and
  another takes its place. So it's the counted sparks that are equal in each direction. A device
  whose every frame is that late gets no sparks, and is told that the picture stuttered.
- Hiding the tab drops a spark as a pause does, in practice and the storm too, but needs no Resume.
- After an answer is tapped or clicked, a tap or click that begins within 400 ms presses nothing on
  the screen that follows, which is only tested. Keys aren't held back. On any screen, Stet's runtime
  also drops a second tap on a button that has just taken another's place, for half a second.
- Fast screens are drawn at no more than 100 frames a second, so that a spark isn't too brief to see.
- The storm uses the gale's speed and the offsets found in it, unless the answers were too one-sided.
  It can be skipped, watched again, or watched with no gaps.
- Answers that are too one-sided, or have a margin over 40 ms, get no headline figure. A lead that's
  within its margin gets "No clear lead this time", and the first screen gives no figure for it.
- Answers are too one-sided if 14 of a watch's 16 are alike, or the mean liking is 100 ms or more.
- The margin is wider for levels that are far from the mast, since the search pulls those toward zero.
  One that comes to between 30 and 40 ms is given as 40.
- The last ten readings are kept in the browser. A voyage in progress doesn't survive a reload, so
  from its first counted answer until the last screen, the browser asks before leaving. A reload also
  ends the chance to stay out.
- The first screen, the instructions, the lessons, the briefings and the storm's warning each fit whole
  in sideways windows down to 568 by 320, and scroll where they don't fit. The swell's briefing fits
  upright ones down to 320 by 460. That's only tested, in a range of windows.
- With forced colors, dark or light, the chart's dots are still filled or hollow, each level is a solid
  line and the mast is a dashed one. The pips keep their own colors. That's only tested.
- With reduced motion, the ship only rolls while there are sparks to watch.

## Known limits

- Large text can crowd the sparks on a small phone.
- A reset of the browser's graphics blanks the frozen frames.
- Two overlapping touches count as neither.
- A slow, uneven device may flash sparks that it never asks about.

## The code

It's all in site/src, apart from the script in test/, which drives Chromium itself because a test's tab
can't force colors.

| Files | What they do |
|-|-|
| swing, stage | Move the mast, and decide what each frame shows |
| estimate, watch, findings | Turn answers into a lead |
| lookout, practice, storm, voyage | Run one question, and the whole visit |
| camera, paint/ | Paint a frame on a canvas |
| wording, plot, logbook | Work out what the last screen says |
| fairness | Prove that a side preference gives no lead in those words |
| game, seascape | Hold the state, and run the frame loop |
| taps | Keep a double tap on an answer off the next screen |
| app, cards, deck, frozen, landfall, report, chart, history | The views |

It uses Stet's look, icons, dialog, shortcuts, relative_time and data_table. It leaves out
extra/zoomable, since the frozen frames are already cropped to the gap and share one scale so that
they can be compared. The chart is made by hand, since there's no part for charts here.
