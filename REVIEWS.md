# Reviews

## 2027-01-09, at 54f5a3d

I found two small bugs, and neither changes a figure. The worst thing that I saw is the first question
for the owner, below, where the page does as the ticket says.

I played the built page in Chromium, with scripted players who judged each spark by where it was
painted. A sharp eye with a lead of N says Right just when the spark is to the right of where the mast
will be N ms later.

These all behaved: whole voyages at 13 to 240 frames a second, and one in real time by touch with slips
put right and the tab hidden; the sparks' spacing; held keys, and keys pressed in a dialog; three
rounds; a round that's dropped by choice or as one-sided, and the frozen frames that come back; two
tabs; a reload in a watch; reduced motion; a player who just alternates the keys; and storage that's
blocked, full, cut short or has ten entries. In a throwaway copy of the estimate, which gives the page's
figures, no eye without a lead got a figure in more than one voyage in twenty, with likings of up to
110 ms and blurs of up to 80. I tried no other browser, real phone or screen reader.

### Bugs

**1. On a phone held sideways, a practice lesson's caption is cut off, and can't be scrolled to.**
- Input: at 667 by 331, press "Come aboard" and "Try a few", and answer the first spark.
- Right: the frozen frame with "45 cm behind" and "Sweeping rightward, 150 ms apart", as at 320 by 460.
  That's the truth that the lesson is there to show.
- Seen: "45 cm behind" is sliced through the middle, and the rest is gone. Neither a swipe nor the wheel
  moves it. At 844 by 390, "150 ms apart" is lost. At 568 by 320, so are the whole caption and the
  bottom third of the picture, with the arrow for the mast's direction. Something was cut at all nine
  sideways sizes that I tried.

**2. A one-sided reading can say both that there's a liking and that there's none.**
- Input: answer Left all through the swell and Right all through the breeze, and stand the gale as a
  sharp eye with a lead of 60. Skip to the reading.
- Right: the page doesn't deny the liking for which it has just refused a reading.
- Seen: "That shows a liking for one side" is under the headline, and "You showed no clear liking." is
  under the table.

### For the owner to decide

**1. Should a press that's meant for a stuttered spark overwrite the answer before it?** The ticket lets
an answer be changed until the next question, and README.md says that a stutter doesn't end that. But
the player has seen the spark, and has their eyes on the star and not on the prompt.
- Answer the first spark Left. Let the frame after the next spark take 100 ms, and press Right for that
  spark. The first answer becomes Right, two seconds after it was given: the next spark in its direction
  is 58 ms to the left. Right lights up as for any answer, and the prompt only says that the picture
  stuttered.
- A sharp eye with a lead of 60 answered every spark that it saw, without a slip, 400 ms after it. With
  a stutter after one spark in eight, it read 62 ± 25 and 70 ± 25 ms in two voyages. With one in five,
  it read 57 ± 40 and 62 ± 40. With one in four, it got "too mixed to read", and was told to try a
  darker room. With one in five, but waiting for each question, it read the usual 56 ± 15.

**2. Should a reload on the last screen ask first, while staying out is on offer?** Press the wrong side
for the fourth spark each way in every watch, skip to the "too mixed" reading, and reload. The browser
doesn't ask, nothing is in the log, and the 48 answers that a further round would have built on are gone.

**3. Is a margin that's too narrow acceptable for a large lead?** README.md names both of these gaps.
- In the copy of the estimate, an eye with a lead of 130 and a blur of 50 is outside its first margin,
  with no "it may be more", in one read voyage in five.
- A liking for one side brings the limit closer. On the page, a sharp eye with a lead of 115 and a liking
  of 70 read 92 ± 12, 101 ± 6 and 102 ± 5 ms. Each did come with "it may be more".

**4. Should the instructions open at their top on the smallest sideways phones?** At 568 by 320 they open
scrolled down to their button. "Hold your eyes on the bright star", on which the measurement depends, is
out of sight until the player scrolls up.

## 2027-01-09, at ec3f341, a second look

I found three small bugs in what's shown, and each needs an uncommon setting or event. The worst thing
that I saw is the first question for the owner, below, which can change a figure. The code is as it was
for the review above, so its bugs and questions still stand.

I played the released page in Chromium, with scripted players who judged each spark by where it was
painted, mostly on a stepped clock. I looked at eyes that differ from one sea to the next, the browser's
own settings, and uneven frame rates.

These all behaved: leaving the page with a question up and coming back, which drops the question; Enter
held on a side's button, which answers nothing; the keys after the focused button has gone; a long
press; where the last screen is scrolled to after a dropped round; the last screen at 320 wide; German
and Arabic locales; and 100, 105 and 165 frames a second. In a throwaway copy of the estimate, which gave
the page's figures where I compared them, README.md's 16 ms held for every sharp eye in its range. A
guesser who always stayed out got a figure in under one voyage in fifty. An eye with a lead of 60 whose
blur grows from 12 to 50 with the speed was inside its first margin in 96% of read voyages. I tried no
other browser, real phone or screen reader.

### Bugs

**1. With large text on a small phone, a further round's pips lie across the sparks' path.**
- Input: set the browser's font size to 24 px, in a window of 360 by 560. Stand a round, stay out, and
  answer 14 sparks of the breeze.
- Right: the sparks and the lamp have clear sky around them, as they do in the first round at that size.
  The player has to judge one against the other.
- Seen: "Stiff breeze" and "Round 2" each take two lines, and the pips are level with the sparks. Sparks
  left of the star flash in among the pips, and the lamp passes just under a row of dots of its own
  color. By their measured places, the pips are also in the lamp's path at 320 by 460 with a font of
  20 px, and in the sparks' path in a first round at 360 by 640 with 32 px.

**2. In a high-contrast theme, the chart doesn't show what any answer was.**
- Input: turn on forced colors, as Windows' contrast themes do (I emulated them), and open any reading.
- Right: "Looked behind the mast" and "Looked ahead of it" can be told apart, and the mast and each level
  are marked. That's all that the chart is for.
- Seen: all 48 dots are the same hollow ring, as are both in the key. The lines for the mast and the
  levels are gone, and "Looked level" has no mark beside it. Printing the page without backgrounds loses
  the lines too, and leaves only a faint glow to tell the dots apart.

**3. The frozen frames go blank, and stay blank, if the browser's graphics are reset.**
- Input: watch a storm to its end, with Chromium drawing through its GPU process. Restart that process,
  as a driver's reset does. I used DevTools' `Browser.crashGpuProcess`.
- Right: the six pictures are there again once the browser has restored their canvases. Showing the gaps
  is how SPEC.md ends the visit.
- Seen: the browser restored all six canvases, but they were empty boxes, under "These are the very
  frames that you just saw". The captions and the reading were kept, and a new storm's frames were drawn.

### For the owner to decide

**1. Should a watch of pure guesses be read, and a storm be called fitted to it?** Answers are judged too
mixed over all three watches together, but the storm comes from the gale alone. So a player who can
manage the two slower seas, and only guesses in the fastest, gets no warning. That follows the rules as
they're written, but hardly README.md's "A storm claims no fit that it hasn't got".
- Stand the swell and the breeze as a sharp eye with a lead of 60. In the gale, take no notice of the
  gaps: answer leftward sweeps Left, Right, Left and so on, and rightward ones Right, Left, Right and so
  on. The warning says "These sparks have been fitted to your eye." The last screen says both "Every
  spark was behind the mast" and "Your eye runs 25 ms ahead of the world", give or take 23. Those same
  answers in all three watches are "too mixed to read".
- With a coin toss for each of the gale's sparks, all 20 voyages that I counted were "fitted". Eight had
  a margin that left out 60, such as 24 ± 16 and 10 ± 23.
- In the copy of the estimate, with a blur of 18 in the slower seas and coin tosses in the gale, three
  voyages in four were read, and the margin held in 70% of those. An eye with no lead got a figure in 9%
  of first rounds, where README.md's tested eyes get one in at most 5%.

**2. Should sparks go on flashing on a device that's too uneven to be asked about any?** README.md says
that one that can't draw 13 frames a second gets no sparks. With frames of 67 and 100 ms by turns, which
is 12 a second, I got 26 sparks in two minutes. With three of 67 ms and then one of 83, which is 14 a
second, I got 45. Neither was ever asked a question, and both were told that the picture stuttered.

**3. Should a slip that's put right with the other thumb count, if the first thumb is still down?** Touch
Left, touch Right 150 ms later, and then lift both. Neither counts, and the question stays up. That's how
the browser treats two touches, but the briefing does ask for the second press "straight away".
