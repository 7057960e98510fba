# Fire at the Masthead

A brief flash tends to look as if it trails a moving thing that it was really level with. This page
measures that in your own eyes, on a rolling ship at night, in about four minutes.

Hold your eyes on the bright star. When a blue spark flashes, say whether it was left or right of the
masthead lamp, with the buttons or the ← and → keys. ↓ says that you missed it, and Escape pauses.
After some practice there are three watches of 16 sparks, at 3, 5 and 7 m/s. Then comes a storm whose
sparks are placed to look attached to the mast, its frames frozen to show the gaps, and your reading.

    stet run --watch    # serves it at http://127.0.0.1:8080
    stet prove          # proves the claims
    stet test           # runs the tests, of which the page's need Chromium
    stet release        # writes the site to site/dist

It's written in Stet and needs Node 22.15 or later. Stet's pages are experimental, and this one has
only been tried in Chromium, by simulated players. It's a demonstration and not a clinical test.

## The rules that it keeps

**The truth is where the mast was in the very frame that had the spark.**
- Proved: a spark is placed at the offset that was asked for, from the masthead in its own frame,
  while the mast is moving at that watch's full speed. An answer is recorded with exactly that
  offset. The page only judges frames that it has passed to the painter.
- Only tested: that the painter puts the lamp and the spark where the frame says, both live and
  frozen, and that each button press reaches the record for the spark that was just shown.

**Leftward and rightward sweeps are equally frequent, so a side preference can't pass for lag.**
- Proved: a watch gives a reading just when it has eight answers for each direction, and neither
  direction is ever more than two ahead. A storm is over just when it has kept three sparks each way.
- Proved: if sparks at the same offset always get the same answer, whichever way the mast is going,
  the watch's lead is exactly zero. That covers someone who only ever presses one button.
- Only tested: that a real lead is found, which for a sharp eye is to within 16 ms in each watch,
  and the averaging of the three watches.

**Sparks stay small and well separated in time.**
- Proved: a frame has a spark only if the last one was at least 1.5 seconds before, so none lasts
  for two frames.
- Only tested: that a live spark's halo is at most a twentieth of the window's shorter side, and
  that sparks do keep coming.

Also only tested are the margin of error, which holds the truth for at least nine in ten simulated
eyes, and the captions, chart, table and log.

## What the brief left open

- Each direction has its own search for the offset that looks level. The lead is the part of the two
  offsets that changes sign with the direction. Offsets go up to 160 ms of the mast's travel.
- A spark that's missed, paused over, or followed by a frame more than 80 ms late doesn't count, and
  another takes its place. So it's the counted sparks that are equal in each direction. A device
  that can't draw 13 frames a second gets no sparks, and is told that the picture stuttered.
- Fast screens are drawn at no more than 100 frames a second, so that a spark isn't too brief to see.
- The storm uses the gale's speed and the offsets found in it. It can be watched again, or with no gaps.
- Answers that are too one-sided, or have a margin over 40 ms, get no headline figure. A lead that's
  within its margin is reported as keeping pace.
- The last ten readings are kept in the browser. A voyage in progress doesn't survive a reload.
- With reduced motion, the ship only rolls while there are sparks to watch.

## The code

It's all in site/src.

| Files | What they do |
|-|-|
| swing, stage | Move the mast, and decide what each frame shows |
| estimate, watch, findings | Turn answers into a lead |
| lookout, practice, storm, voyage | Run one question, and the whole visit |
| camera, paint/ | Paint a frame on a canvas |
| wording, plot, logbook | Work out what the last screen says |
| game, seascape | Hold the state, and run the frame loop |
| app, cards, deck, frozen, landfall, report, chart, history | The views |

It uses Stet's look, icons, dialog, shortcuts, relative_time and data_table. It leaves out
extra/zoomable, since the frozen frames are already cropped to the gap and share one scale so that
they can be compared. The chart is made by hand, since there's no part for charts here.
