# Reviews

## 2027-01-09, at 54f5a3d

I found two small bugs, and neither changes a figure. The worst thing that I saw is the first question
for the owner, below, where the page does as the ticket says.

I played the built page in Chromium, with scripted players who judged each spark by where it was
painted. A sharp eye with a lead of N says Right just when the spark is to the right of where the mast
will be N ms later.

These all behaved: whole voyages at 13 to 240 frames a second, and one in real time by touch with slips
put right and the tab hidden; the sparks' spacing; held keys, and keys pressed in a dialog; three
rounds; a round that's dropped by choice or as one-sided, and the frozen frames that come back; two
tabs; a reload in a watch; reduced motion; a player who just alternates the keys; and storage that's
blocked, full, cut short or has ten entries. In a throwaway copy of the estimate, which gives the page's
figures, no eye without a lead got a figure in more than one voyage in twenty, with likings of up to
110 ms and blurs of up to 80. I tried no other browser, real phone or screen reader.

### Bugs

**1. On a phone held sideways, a practice lesson's caption is cut off, and can't be scrolled to.**
- Input: at 667 by 331, press "Come aboard" and "Try a few", and answer the first spark.
- Right: the frozen frame with "45 cm behind" and "Sweeping rightward, 150 ms apart", as at 320 by 460.
  That's the truth that the lesson is there to show.
- Seen: "45 cm behind" is sliced through the middle, and the rest is gone. Neither a swipe nor the wheel
  moves it. At 844 by 390, "150 ms apart" is lost. At 568 by 320, so are the whole caption and the
  bottom third of the picture, with the arrow for the mast's direction. Something was cut at all nine
  sideways sizes that I tried.

**2. A one-sided reading can say both that there's a liking and that there's none.**
- Input: answer Left all through the swell and Right all through the breeze, and stand the gale as a
  sharp eye with a lead of 60. Skip to the reading.
- Right: the page doesn't deny the liking for which it has just refused a reading.
- Seen: "That shows a liking for one side" is under the headline, and "You showed no clear liking." is
  under the table.

### For the owner to decide

**1. Should a press that's meant for a stuttered spark overwrite the answer before it?** The ticket lets
an answer be changed until the next question, and README.md says that a stutter doesn't end that. But
the player has seen the spark, and has their eyes on the star and not on the prompt.
- Answer the first spark Left. Let the frame after the next spark take 100 ms, and press Right for that
  spark. The first answer becomes Right, two seconds after it was given: the next spark in its direction
  is 58 ms to the left. Right lights up as for any answer, and the prompt only says that the picture
  stuttered.
- A sharp eye with a lead of 60 answered every spark that it saw, without a slip, 400 ms after it. With
  a stutter after one spark in eight, it read 62 ± 25 and 70 ± 25 ms in two voyages. With one in five,
  it read 57 ± 40 and 62 ± 40. With one in four, it got "too mixed to read", and was told to try a
  darker room. With one in five, but waiting for each question, it read the usual 56 ± 15.

**2. Should a reload on the last screen ask first, while staying out is on offer?** Press the wrong side
for the fourth spark each way in every watch, skip to the "too mixed" reading, and reload. The browser
doesn't ask, nothing is in the log, and the 48 answers that a further round would have built on are gone.

**3. Is a margin that's too narrow acceptable for a large lead?** README.md names both of these gaps.
- In the copy of the estimate, an eye with a lead of 130 and a blur of 50 is outside its first margin,
  with no "it may be more", in one read voyage in five.
- A liking for one side brings the limit closer. On the page, a sharp eye with a lead of 115 and a liking
  of 70 read 92 ± 12, 101 ± 6 and 102 ± 5 ms. Each did come with "it may be more".

**4. Should the instructions open at their top on the smallest sideways phones?** At 568 by 320 they open
scrolled down to their button. "Hold your eyes on the bright star", on which the measurement depends, is
out of sight until the player scrolls up.
