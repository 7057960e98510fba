import random
import test_tabs { BrowserTab, becomes_true, css, wait }
import ./film { columns, is_lamp, is_spark, middle }
import ./players {
  Habits, Player, ahead_by, await_landfall, last_voyage, logged, open_page, reading, sixty, skip,
  sparks_done, stand_first_round,
}
import ./sailors { Eye }

with test_tabs

const earlier_log = `{"entries":[{"at":"2027-02-27T09:00:00Z","lead_ms":41,"margin_ms":15}]}`

fn sail(eyes: [Eye; 3], habits: Habits = Habits {}) -> BrowserTab {
  tab = open_page()
  tab.store(:local, "logbook", earlier_log)
  _ = stand_first_round(tab, eyes, habits: habits)
  tab.click("Ride it out")
  expect tab.is_visible("The storm") and not tab.is_visible("Left")
  await_landfall(tab)
  tab
}

// How many centimeters a frozen frame's spark is to the right of its lamp, going by its pixels.
fn painted_gap(tab: BrowserTab, index: Int) -> F64 {
  canvas = css(".frozen:nth-child({index + 1}) canvas")
  width = tab.bounding_box(canvas).width
  (scale, center) = (width / 240.0, (width / 2.0).to_int_clamped())
  spark = middle(columns(tab, canvas, 70.0 * scale, center - 35, center + 35, is_spark))
  lamp = middle(columns(tab, canvas, 85.0 * scale, center - 35, center + 35, is_lamp))
  (spark - lamp) / scale
}

// The ruler spans the gap, the arrow points the way that the mast was going, and the topmast is
// under the lamp. Places are in centimeters from the frame's corner.
fn check_marks(tab: BrowserTab, index: Int, gap: F64, sign: F64) {
  canvas = css(".frozen:nth-child({index + 1}) canvas")
  lamp = 120.0 - gap / 2.0
  expect is_lit(tab, canvas, 120.0 + 0.4 * gap, 41.0)
    and is_lit(tab, canvas, 120.0 - 0.4 * gap, 41.0)
  expect is_lit(tab, canvas, lamp + sign * 32.0, 127.0)
  expect not is_lit(tab, canvas, lamp - sign * 32.0, 127.0)
  expect [-3.0, -1.0, 1.0, 3.0].any(lean => is_lit(tab, canvas, lamp + lean, 103.0))
}

fn is_lit(tab: BrowserTab, canvas: Str, x: F64, y: F64) -> Bool {
  scale = tab.bounding_box(canvas).width / 240.0
  tab.color_at(canvas, x * scale, y * scale).r > 140
}

test "a voyage ends with the storm's frames, and each shows the gap that its caption gives" {
  set_time_limit(300s)
  tab = sail([Eye { lead: 30 }, Eye { lead: 50 }, Eye { lead: 80, bias: 20 }])
  expect tab.texts(css("h1")) == ["Every spark was ahead of the mast"]
  captions = tab.texts(css(".frozen strong"))

  // In the gale this eye's levels are 100 ms rightward and 60 ms leftward. They're found to be 98
  // and 59, and the masthead covers 0.7 cm in a millisecond.
  expect captions.sorted()
    == List<Text>.filled(3, "41 cm ahead") + List<Text>.filled(3, "69 cm ahead")
  for index, detail in tab.texts(css(".frozen small")) {
    is_leftward = captions[index] == "41 cm ahead"
    expect detail
      == (if is_leftward {
        "Sweeping leftward, 59 ms apart"
      } else {
        "Sweeping rightward, 98 ms apart"
      })

    gap = if is_leftward { -41.3 } else { 68.6 }
    expect painted_gap(tab, index).is_near(gap, 1.5)
    check_marks(tab, index, gap, gap.sign())
  }

  tab.click("Watch a storm with no gaps")
  await_landfall(tab)
  expect tab.texts(css(".frozen strong")) == List.filled(6, "Level with the mast")
  expect painted_gap(tab, 0).abs() <= 2.0
  tab.click("Watch your storm again")
  await_landfall(tab)
  expect tab.texts(css(".frozen strong")).sorted() == captions.sorted()

  // Three storms have made one entry in the log. The watches' leads are 31, 57 and 78 ms.
  expect tab.texts(css(".history strong")) == ["55 ± 14 ms", "41 ± 15 ms"]
  expect tab.texts(css(".history .sparks")) == ["48 sparks", "48 sparks"]
}

// Reads the chart by its own ticks. In the gale a leftward spark looked ahead beyond 42 cm, a
// rightward one beyond 70 cm, and the lead is 54.6 cm.
fn check_gale_strip(tab: BrowserTab) {
  mast = centers(tab, css(".ticks span", text: "Mast"))[0]
  per_cm = (centers(tab, css(".ticks span", text: "40"))[0] - mast) / 40.0
  strip = ".strip[aria-label^='Full gale']"
  expect centers(tab, css("{strip} .mast"))[0].is_near(mast, 1.0)
  expect ((centers(tab, css("{strip} .level"))[0] - mast) / per_cm).is_near(54.6, 0.3)
  for (heading, level) in [("leftward", 42.0), ("rightward", 70.0)] {
    ahead = centers(tab, css("{strip} .{heading}.ahead"))
    behind = centers(tab, css("{strip} .{heading}:not(.ahead)"))
    expect ahead.size + behind.size == 8 and not ahead.is_empty() and not behind.is_empty()
    expect ahead.all(x => (x - mast) / per_cm > level - 0.3)
    expect behind.all(x => (x - mast) / per_cm < level + 0.3)
  }
}

fn centers(tab: BrowserTab, target: Str) -> List<F64> {
  tab.bounding_boxes(target).map(box => box.x + box.width / 2.0)
}

test "the report gives each watch's lead, with the liking for one side kept apart" {
  set_time_limit(300s)

  // Missed sparks, pauses and the presses that follow them make no difference to any figure.
  tab = sail(
    [Eye { lead: 30, bias: 20 }, Eye { lead: 50, bias: 20 }, Eye { lead: 80, bias: 20 }],
    habits: Habits { is_distracted: true },
  )
  tab.resize(1280, 800)
  tab.click("See your reading")
  wait(1s)
  expect 0.0 <= tab.bounding_box(css(".report h2")).y < 200.0

  // The true levels are 10 and 50, 30 and 70, and 60 and 100. Eight answers find each to within
  // 12 ms, and the rest of each row follows by hand.
  expect tab.texts(css(".report td")).chunks(6).map(row => row.join(" | ")) == [
    "Long swell | 3 m/s | 21 ms | 55 ms | 38 ms | 11 cm",
    "Stiff breeze | 5 m/s | 34 ms | 82 ms | 58 ms | 29 cm",
    "Full gale | 7 m/s | 59 ms | 98 ms | 78 ms | 55 cm",
  ]
  expect tab.texts(css(".report h2")) == ["Your eye runs 58 ms ahead of the world"]
  expect tab.has_text(css(".report"), "give or take 14 ms")
  expect tab.has_text(css(".report"), "You leaned toward “left”, by 20 ms.")
  check_gale_strip(tab)

  tab.click("Sail again")
  expect tab.is_visible("Come aboard")
  tab.reload()
  expect tab.browser_messages().is_empty()
  expect tab.is_visible("The last voyage in the log found a lead of 58 ms.")
}

test "a liking that's stronger than the lead puts a fitted storm's sparks on both sides of the mast" {
  set_time_limit(300s)
  tab = open_page()
  _ = stand_first_round(tab, [Eye { lead: 20, bias: 50 }; 3])
  expect tab.has_text(css(".story"), "fitted to your eye")
  tab.click("Ride it out")
  await_landfall(tab)
  expect tab.texts(css("h1")) == ["Here is where the sparks really were"]
  for (heading, caption) in [("leftward", "20 cm behind"), ("rightward", "57 cm ahead")] {
    frames = tab.texts(css(".frozen", showing: "Sweeping {heading}"))
    expect frames.size == 3 and frames.all(frame => frame.starts_with(caption))
  }

  expect reading(tab) == [ahead_by(26), "From 48 sparks"]
  expect tab.has_text(css(".report > p"), "give or take 14 ms")
  expect tab.has_text(css(".report"), "You leaned toward “left”, by 55 ms.")
}

test "someone who only ever says left is given no lead" {
  set_time_limit(300s)
  tab = sail([Eye { bias: 1000 }; 3])
  expect tab.is_visible("Your answers were too one-sided to read")
  expect tab.is_visible("Every spark was level with the mast")
  expect tab.has_text(css(".report"), "You leaned toward “left”, by 151 ms.")
  expect tab.count(css(".report td", text: "0 cm")) == 3
  expect tab.stored(:local, "logbook") == earlier_log
  expect not tab.overflows_horizontally(css("html"))
}

test "a reading that's refused for a liking doesn't go on to deny it" {
  set_time_limit(300s)
  tab = open_page()
  _ = stand_first_round(tab, [Eye { bias: 1000 }, Eye { bias: -1000 }, Eye { lead: 60 }])
  expect not tab.screen().contains("The gale disagreed")
  tab.click(skip)
  expect tab.is_visible("Your answers were too one-sided to read")
  expect tab.has_text(css(".report"), "That shows a liking for one side")
  for denied in ["no clear liking", "The gale disagreed"] {
    expect not tab.screen().contains(denied)
  }
}

test "a storm that's too slow to have sparks can be skipped, for the whole reading" {
  set_time_limit(300s)
  tab = open_page()
  _ = stand_first_round(tab, [Eye { lead: 60 }; 3])
  tab.set_frame_rate(10)
  expect tab.has_text(css(".story"), "These sparks have been fitted to your eye. Look at the star")
  tab.click("Ride it out")
  wait(30s)
  expect tab.is_visible("The storm") and sparks_done(tab) == 0
  tab.click(skip)
  expect tab.is_visible("Your eye runs 56 ms ahead of the world")
  expect tab.has_text(css(".report"), "You showed no clear liking.")
  expect tab.count(css(".strip")) == 3 and tab.count(css(".report td")) == 18
  expect tab.is_focused(css("h1", text: "The storm was skipped")) and tab.count(css(".frozen")) == 0
  expect logged(tab) == [(56, 15)]
}

test "a skipped storm can still be watched, and a skipped replay leaves no frozen frames" {
  set_time_limit(300s)
  tab = open_page()
  _ = stand_first_round(tab, [Eye { lead: 60 }; 3])
  tab.click(skip)
  expect tab.is_visible("The storm was skipped")
  tab.click("Watch your storm")
  await_landfall(tab)
  details = tab.texts(css(".frozen small"))
  expect details.size == 6 and details.count(detail => detail.contains("leftward")) == 3
  expect tab.screen().contains("would look attached") and not tab.screen().contains("rough guess")
  expect not tab.is_visible("The storm was skipped")

  tab.click("Watch a storm with no gaps")
  expect becomes_true(20s, () => sparks_done(tab) == 2)
  tab.click("Pause")
  tab.click(skip)
  expect tab.is_visible("The storm was skipped") and tab.count(css(".frozen")) == 0
  expect tab.is_visible("Your eye runs 56 ms ahead of the world") and logged(tab) == [(56, 15)]
}

test "from any point in any storm, at any frame rate, one press brings back the same reading" {
  set_time_limit(600s)
  tab = sail([Eye { lead: 60 }; 3])
  (reading, log) = (tab.texts(css(".report")), logged(tab))
  for storm in ["Watch your storm", "Watch a storm with no gaps"] {
    for (frame_rate, time) in [(15, 0s), (15, 6s), (12, 6s), (1, 60s)] {
      for is_paused in [false, true] {
        tab.set_frame_rate(frame_rate)
        tab.click(css("button", showing: storm))
        wait(time)
        if is_paused { tab.click("Pause") }
        tab.click(skip)
        expect tab.texts(css(".report")) == reading and logged(tab) == log
        expect tab.count(css(".frozen")) == 0
      }
    }
  }
}

test "a lead that can't be told from none isn't said to keep pace" {
  set_time_limit(300s)
  tab = open_page()
  _ = stand_first_round(tab, [Eye {}; 3])
  tab.click(skip)
  expect tab.texts(css(".report h2")) == ["No clear lead this time"]
  expect tab.has_text(css(".report > p"), "Your lead came to 0 ms, give or take 10 ms")
  expect not tab.screen().contains("keeps pace")
}

test "answers that were too one-sided get only a storm with no gaps, and are told why" {
  set_time_limit(300s)
  tab = open_page()
  _ = stand_first_round(tab, [Eye { bias: 1000 }; 3])
  for words in ["too one-sided", "the storm has no gaps"] {
    expect tab.has_text(css(".story"), words)
  }

  expect tab.texts(css("button")) == ["Ride it out", skip]
  tab.click("Ride it out")
  await_landfall(tab)
  expect tab.texts(css(".frozen strong")) == List.filled(6, "Level with the mast")
  expect tab.texts(css(".report h2")) == ["Your answers were too one-sided to read"]
  offered: List<Text> = ["See your reading", "Watch a storm with no gaps", "Sail again"]
  expect tab.texts(css("footer button")) == offered and logged(tab).is_empty()
  tab.click("Watch a storm with no gaps")
  tab.click(skip)
  expect tab.texts(css("footer button")) == offered
}

fn check_rough_guess(tab: BrowserTab) {
  expect tab.screen().contains("a rough guess")
  for promise in ["fitted to your eye", "would look attached"] {
    expect not tab.screen().contains(promise)
  }
}

test "a guesser's storm has the gale's offsets, and calls them a rough guess" {
  set_time_limit(300s)
  tab = open_page()
  var player = Player(tab)
  for _ in 0..3 {
    player.stand_watch_by(spark => {
      var rng = random.new(1000 * (2 * spark.sea + Int(spark.heading) + 1) + spark.offset)
      if rng.chance(0.5) { :left } else { :right }
    })
  }

  check_rough_guess(tab)
  tab.click("Ride it out")
  await_landfall(tab)
  expect tab.texts(css(".report h2")) == ["Your answers were too mixed to read"]
  check_rough_guess(tab)
  [.., leftward, rightward, _, _] = tab.texts(css(".report td")) else panic("there's no table")
  gale = ["Sweeping leftward, {leftward} apart", "Sweeping rightward, {rightward} apart"]
  expect tab.texts(css(".frozen small")).sorted()
    == gale.flat_map(detail => [detail.replace("-", ""); 3])

  tab.click("Watch your storm again")
  await_landfall(tab)
  check_rough_guess(tab)
}

test "a lead that may be more is logged that way, and an entry from before is left as it was" {
  set_time_limit(300s)
  tab = open_page()
  saved = `{"entries":[{"at":"2027-02-27T09:00:00Z","lead_ms":56,"margin_ms":15}]}`
  tab.store(:local, "logbook", saved)
  tab.reload()
  expect tab.is_visible("The last voyage in the log found a lead of 56 ms.")
  _ = stand_first_round(tab, [Eye { lead: 250 }; 3])
  tab.click(skip)
  expect tab.is_visible("Your eye runs 150 ms ahead of the world")
  expect tab.has_text(css(".report"), "it may be more")
  expect tab.texts(css(".history strong")) == ["150 ± 27 ms or more", "56 ± 15 ms"]
  tab.reload()
  expect tab.is_visible("The last voyage in the log found a lead of 150 ms or more.")
}

test "a negative lead that may be more is said to be that or further behind" {
  set_time_limit(300s)
  tab = open_page()
  _ = stand_first_round(tab, [Eye { lead: -250 }; 3])
  tab.click(skip)
  expect tab.is_visible("Your eye runs 150 ms behind the world")
  tab.reload()
  expect tab.is_visible("The last voyage in the log found a lead of -150 ms or further behind.")
}

test "a saved log that has been cut short is taken as empty, and the next reading is saved" {
  set_time_limit(300s)
  tab = open_page()
  tab.store(:local, "logbook", `{"entries":[{"at":`)
  tab.reload()
  expect last_voyage(tab).is_empty()
  _ = stand_first_round(tab, [sixty; 3])
  tab.click(skip)
  expect reading(tab) == [ahead_by(56), "From 48 sparks"]
  expect tab.has_text(css(".report > p"), "give or take 15 ms")
  tab.reload()
  expect last_voyage(tab) == ["The last voyage in the log found a lead of 56 ms."]
}
