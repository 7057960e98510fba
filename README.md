# Fire at the Masthead

This web page measures how far ahead of the world your eye runs. A brief flash tends to look as if it
trails a moving thing that it was really right beside. Here the flash is a blue spark, and the moving
thing is the mast of a rolling ship at night. You say which side of the mast each spark was on, and in
about four minutes the page works out your lead, in milliseconds.

## Sail a voyage

You need the Stet toolchain, and Node 22.15 or later. Run this in the project's folder:

    stet run --watch

1. Open http://127.0.0.1:8080, press **Come aboard**, and then press **Try a few**.
2. Hold your eyes on the bright star. A spark flashes, and the page asks "Which side of the lamp was the
   spark?" Press **Left**, or the ← key. The page says "Yes, it was on the left", and shows that moment
   frozen, with the spark "45 cm behind".
3. Press **Skip practice**, and then **Take the watch**. Answer 16 sparks in the same way, and do that
   again for the next two watches. If you miss a spark, press ↓. Escape pauses.
4. The page says "Here comes the storm". Press **Ride it out**, and just watch. These six sparks are put
   where they should look attached to the mast.
5. The last screen shows those six frames frozen, so that you can see the real gaps. Below them is your
   reading, such as "Your eye runs 56 ms ahead of the world". That depends on your answers. If you press ←
   for every spark, it says "Your answers were too one-sided to read".

## What is proved, and what is only tested

Stet's prover has shown that these hold for every player, whatever they press and whenever they do.

- A spark is judged against where the mast was in the very frame that had it.
- An answer counts once, as the last side that was pressed before it became final.
- Leftward and rightward sweeps count equally. So someone who always gives the same gap the same answer,
  whichever way the mast is going, gets no lead, however much they favor one side.
- You're only told that your eye runs ahead or behind if the lead is beyond its margin of error.
- A storm only counts as fitted to your eye if your answers bear that out.
- Skipping a storm, or dropping a further round, never changes your reading.
- Any two sparks are at least 1.5 seconds apart.

The proofs stop short of the screen, so what's painted and shown, and what each button and key does, is
only tested, by simulated players. The proofs say which answers a figure comes from, but the statistics
are only tested too. Those choose where the next spark goes, and estimate where a spark looks level and
how wide the margin is. The proofs also trust Stet's runtime for pages, and most say nothing about a step
that stops with an error.

## The rules

A rule is only tested unless it's marked as proved. The rules use these words.

- A **voyage** is one player's run, from the first screen to the last.
- A **watch** is 16 counted sparks in one sea. The mast passes at 3 m/s in the swell, 5 in the breeze and
  7 in the gale. A **round** is those three watches.
- A spark's **offset** is its gap from the mast, in milliseconds of the mast's travel, up to 160.
- A **level** is the offset at which a spark looks to be right on the mast. The **lead** is the part of
  it that changes sign with the mast's direction, and a **liking** for one side is the part that doesn't.
- A spark is **stuttered** if the picture stalls for over 80 ms just after it.

### Sparks

- Proved: a spark's offset is exact, and is measured from the masthead in its own frame. The mast comes
  into that frame at the watch's full speed, and each frame is sent to be painted before it's judged.
- Checked on every frame, as the page runs: a spark has the sea and offset that were wanted. The proofs
  about answers and storms rest on that, and the picture would stop if it failed.
- Proved: by the browser's frame times, sparks are at least 1.5 seconds apart, even across a pause, a
  start over or a replayed storm. So none lasts for two frames. Frozen frames don't count as sparks.
- The lamp and the spark are painted where the frame says. A live spark's halo is at most a twentieth of
  the window's shorter side, and it lights nothing else.
- Sparks keep coming for as long as they're wanted, but a sweep in which the sea changes gets none.
- A fast screen is drawn at no more than 100 frames a second, so that a spark isn't too brief to see.

### Answers

- Proved: an answer in a watch is kept once, with its side and with the sea, direction and offset of the
  last spark. Only a change or a dropped round alters it. Practice adds no answer, and nor does a press
  with no question up.
- Proved: a spark that's missed, paused over or stuttered never counts, and nor does one from before the
  page noticed that its tab was hidden. The watch asks for another in its place.
- The page notices even the briefest hiding, in practice and the storm too. It goes on with no Resume,
  after 1.5 seconds in which to find the star.
- Proved: pressing the other side changes the latest answer, as often as the player likes. The answers
  and the next offsets are then just as if that side had been pressed first. Pressing the side that
  stands changes nothing.
- Proved: an answer is final at a pause, a hidden tab or the next spark, even a stuttered one, though not
  at a stall before that spark. A practice answer is final at once, and so is one that ends a watch.
- Keys and buttons do the same, but a key that's held down does nothing. A side only lights up if the
  press answers or changes, and the player then has half a second to find the star. A change moves neither
  the prompt nor the pips that count the sparks. The buttons are dim between questions, for screen readers
  too.
- After an answer is tapped or clicked, a tap or click that begins within 400 ms presses nothing on the
  screen that follows. Keys aren't held back. On any screen, Stet's runtime also drops a second tap on a
  button that has just taken another's place, for half a second.

### The reading

- Proved: a round has each watch once. A watch ends with eight answers for each direction, and neither
  direction is ever more than two ahead.
- Proved: the reading comes from every answer in the rounds that counted, and from no other. It only
  changes when a round is finished, and the one that it replaces is kept, for "Before this round".
- Proved: each sea has a level for each direction, from that direction's own answers. The sea's lead is
  half their difference, and the voyage's is the mean of the three seas', each to within a millisecond.
- Proved: a player who takes no notice of the direction has a lead of exactly zero, in the log too. That
  means one who, within a watch, always gives the same answer to sparks at the same offset.
- The margin spans 2 standard errors after one round, 2.2 after two and 2.5 after three, since each round
  is another chance of a false lead. It's wider for levels far from the mast, which tend to read low. One
  that comes to between 30 and 40 ms is given as 40.
- Answers go unread as **too one-sided** if 14 of a watch's 16 are the same side, or the mean liking is
  100 ms or more. Otherwise they go unread as **too mixed** if the margin is over 40 ms. It's proved that
  they go unread at those two figures and when all 16 are alike, but the line at 14 is only tested.
- Proved: the headline only gives a figure if the answers were read and the lead is beyond its margin,
  and then it gives that lead.
- A lead that's within its margin is headed "No clear lead this time".
- Proved: "You showed no clear liking." is given just when the mean liking is within the margin and the
  answers aren't too one-sided.
- Once a level reads 145 ms, a headline's figure comes with a warning that it may be more. The log and
  "Before this round" then say "or more", or "or further behind" of a negative lead.
- Proved: the chart is given a dot for each answer, and its axis reaches every spark and level.
- After a further round, each of the chart's dots is a step below the one before it, so none is hidden.

### The storm

- Proved: a storm ends with three sparks each way, at the gale's speed. Each is at the gale's level for
  its direction, unless the storm has no gaps. It keeps each spark's own frame, unless that's paused
  over, hidden or stuttered.
- Proved: after each counted round, the storm counts as fitted just when the answers were read and the
  gale's lead is within 30 ms of the voyage's. So a fitted storm's frozen sparks are, on average, within
  31 ms of that lead.
- Proved: if the gale is further out than that, it disagreed, and both the storm and the reading count as
  rough. The storm also counts as rough after too mixed answers, and has no gaps after too one-sided ones.
- The storm's warning and its frozen frames say which of those it is, and the reading says so if the gale
  disagreed. The last screen offers that storm, and one with no gaps.
- Proved: skipping a storm leads straight to the last screen, paused or not. That screen holds the frames
  of one finished storm from the present reading, or after a skip none at all.
- "Skip to your reading" is on the warning and in every storm, however slow the picture is. Frozen frames
  have the gaps that were painted live.

### Further rounds

- Proved: at most three rounds count. Until then a player can "Stay out for 48 more sparks", from the last
  screen unless the answers are too one-sided, and from the storm's warning if they're too mixed.
- Proved: a further round keeps the earlier answers, and goes on from them to place its sparks in the
  same way.
- A further round has no practice, and ends at the storm's warning. It counts even if it makes the answers too mixed.
- "Back to your reading" is on its briefings and in its pauses. That drops the round, and asks first if
  the round has answers.
- The page drops a further round just when it's too one-sided, by one of its own watches or by the
  voyage's mean liking at its end. "That round was too one-sided to count." then heads the last screen
  until the player next leaves it.
- Proved: a dropped round leads straight to the last screen, paused or not, with the reading and the
  frozen frames that were left. It doesn't use up one of the three, and staying out never leaves a reading
  that's too one-sided.

### The log

- The browser keeps a log of readings, which is written just when a round counts. Each voyage has an id
  of its own, in any tab.
- Proved: writing takes out that voyage's entry. If the answers were read, it puts their lead and margin
  on top. The other entries keep their figures and their order, though only ten are kept.
- The first screen tells of the newest entry, with no figure if its lead is within its margin.
- An entry that was saved without a count of sparks had 48, and one without the mark for "or more" gets no
  such words. A log that has been cut short is taken as empty.
- A reload, "Start over" or "Sail again" leaves nothing of a voyage but its entry. So the browser asks
  before leaving, from a round's first answer until the last screen.

### Small windows and other settings

- The first screen, the instructions, the practice lessons, the briefings and the storm's warning each fit
  whole in sideways windows down to 568 by 320, and scroll where they don't fit. The swell's briefing also
  fits upright ones down to 320 by 460.
- With forced colors, dark or light, the chart's dots are filled or hollow, each level is a solid line and
  the mast is a dashed one. The pips keep their own colors.
- With reduced motion, the ship only rolls while there are sparks to watch.

### How good a reading is

These are tested on simulated eyes. An eye's **blur** is the offset that it gets right about three times
in four. A blurred eye sails 2,000 voyages, and presses the wrong button once in fifty.

- For a sharp eye with a lead from -40 to 90 ms and a liking of up to 30, each watch is within 16 ms.
- After each round, the margin holds the true lead in at least nine voyages out of ten, and in as many of
  those that show it. That's tried on seven eyes, with leads of up to 130 ms and blurs from 8 to 35, and
  with a lead of 80 and a blur of 50, which only just passes in its first round.
- An eye with a lead of 40 and a blur of 35 gets a figure after two rounds in at least three voyages out
  of four.
- An eye with no lead and a blur of up to 50 gets a figure, after any of its three rounds, in at most one
  voyage in twenty, even with a liking. A guesser gets one in at most one first round in ten.

## Limits

- This is a demonstration, and not a clinical test. Stet's pages are experimental, and this one has only
  been tried in Chromium, by simulated players.
- The margin doesn't hold beyond the eyes that are tested. A large or blurred lead reads low: 130 ms with
  a blur of 50 reads about 100 after one round, and its margin holds about three times in four.
- The margin also falls short as a level nears the widest offset. Beyond that, staying out narrows it
  around a figure that's too low. For a lead of 170 ms with a blur of 25, it holds in 41% of voyages after
  one round, and 17% after three. A liking pushes one level further out, so a sharp eye with a lead of
  115 ms and a liking of 70 ends at 102 ± 5.
- Sixteen answers can't always show a guess. After two sharp watches with a lead of 60, about three gales
  of coin tosses in ten pass as agreeing. An honest gale can disagree by luck, or because the eye's lead
  really does change with the speed.
- A voyage doesn't survive a reload, and nor does the chance to stay out.
- A device whose every frame takes over 80 ms gets no sparks, and is told that the picture stuttered. A
  slow, uneven one may flash sparks that it never asks about.
- Large text can crowd the sparks on a small phone.
- A reset of the browser's graphics blanks the frozen frames.
- Two overlapping touches count as neither.

## The code

    stet prove          # proves the claims
    stet test --scripts # runs the tests, of which the page's need Chromium
    stet release        # writes the site to site/dist

The program and its tests are in site/src, and the styles that it shares are in site/style.css.

| Files | What they do |
|-|-|
| swing, stage | Move the mast, and decide what each frame shows |
| estimate, watch, findings | Turn answers into a lead |
| lookout, practice | Run one question, and list the practice sparks |
| rounds | Keep the rounds so far, and say whether one counts |
| storm, storm_choice | Run a storm, and choose the kind that the answers have earned |
| voyage | Go from one screen to the next |
| voyage/underway, voyage/proofs | Take in a voyage's frames and presses, and hold its lemmas and spec functions |
| camera, paint/ | Paint a frame on a canvas |
| wording, plot, logbook | Work out what the last screen says |
| fairness | Prove that a liking gives no lead in those words |
| game, seascape | Hold the state, and run the frame loop |
| taps | Keep a double tap on an answer off the next screen |
| app, cards, deck, frozen, landfall, report, chart, history | The views |

Most tests are named for the file that they check, and slips.tests and gale.tests each follow one rule
through the page. Three files have only helpers: players.tests stands watches in the page, sailors.tests
stands them without it, and film.tests finds sparks in the pixels. The script in test/ drives Chromium
itself, because a test's tab can't force colors.

The page uses Stet's look, icons, dialog, shortcuts, relative_time and data_table. It leaves out
extra/zoomable, since the frozen frames are already cropped to the gap and share one scale so that they
can be compared. The chart is made by hand, since there's no part for charts here.
