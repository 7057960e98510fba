// A gale that disagrees with the other watches, as a player sees it.
import test_tabs { BrowserTab, css }
import ./players {
  Player, ahead_by, await_landfall, logged, mean_leads, offer, open_page, reading, sixty, skip,
  stand_first_round,
}
import ./sailors { Eye }

with test_tabs

const disagreed = "The gale disagreed with your other watches, so"

// The player judges the slower seas well, and in the gale takes each side by turns.
fn guess_in_gale(tab: BrowserTab) -> Player {
  var player = Player(tab)
  for _ in 0..2 { player.stand_watch(sixty) }
  player.stand_watch_by(spark => {
    if (spark.heading == :leftward) == (spark.number % 2 == 1) { :left } else { :right }
  })

  player
}

fn check_storm_is_rough(tab: BrowserTab) {
  await_landfall(tab)
  expect tab.screen().contains("{disagreed} each spark’s place was a rough guess.")
  expect not tab.screen().contains("would look attached")
  expect tab.texts(css(".frozen strong")).sorted()
    == List<Text>.filled(3, "22 cm behind") + List<Text>.filled(3, "27 cm behind")
}

test "a gale of guesses gets a storm and a reading that are called rough" {
  set_time_limit(600s)
  tab = open_page()
  _ = guess_in_gale(tab)
  expect tab.has_text(css(".story"), "{disagreed} where these sparks go is a rough guess.")
  expect not tab.screen().contains("fitted to your eye")
  expect tab.texts(css("button")) == ["Ride it out", skip]
  tab.click("Ride it out")
  check_storm_is_rough(tab)
  expect reading(tab) == [ahead_by(25), "From 48 sparks"] and logged(tab) == [(25, 23)]
  expect tab.has_text(css(".report > p"), "give or take 23 ms")
  expect tab.has_text(css(".report > p"), "beside it. {disagreed} this reading is rough.")
  expect mean_leads(tab) == ["56 ms", "56 ms", "-35 ms"]
  expect tab.texts(css("footer button")) == [
    "See your reading",
    "Watch your storm again",
    "Watch a storm with no gaps",
    offer,
    "Sail again",
  ]

  tab.click("Watch your storm again")
  check_storm_is_rough(tab)
}

test "the gale is judged afresh after a further round" {
  set_time_limit(600s)
  tab = open_page()
  var player = guess_in_gale(tab)
  tab.click(skip)
  expect tab.screen().contains(disagreed)
  player.stay_out([sixty; 3])
  expect tab.screen().contains("fitted to your eye") and not tab.screen().contains(disagreed)
  tab.click("Ride it out")
  await_landfall(tab)
  expect tab.screen().contains("would look attached") and not tab.screen().contains(disagreed)
  expect logged(tab) == [(48, 24)] and mean_leads(tab)[2] == "21 ms"
}

test "a gale that's just 30 ms from the voyage's lead agrees, and one that's 34 from it doesn't" {
  set_time_limit(600s)
  (lead, figure, gale_lead, agrees) =
    each((100, (71, 17), "101 ms", true), (5, (38, 14), "4 ms", false))
  tab = open_page()
  _ = stand_first_round(tab, [sixty, sixty, Eye { lead }])
  expect tab.screen().contains("fitted to your eye") == agrees
  expect tab.screen().contains(disagreed) != agrees
  tab.click(skip)
  expect logged(tab) == [figure] and mean_leads(tab)[2] == gale_lead
  expect tab.screen().contains(disagreed) != agrees
}

test "with no clear lead, the gale's note comes between the explanation and the suggestion" {
  set_time_limit(600s)
  tab = open_page()
  _ = stand_first_round(tab, [Eye { lead: 30 }, Eye { lead: 30 }, Eye { lead: -60 }])
  expect tab.has_text(css(".story"), disagreed)
  tab.click("Ride it out")
  await_landfall(tab)
  expect tab.texts(css(".frozen strong")).sorted()
    == List<Text>.filled(3, "37 cm behind") + List<Text>.filled(3, "41 cm behind")
  expect reading(tab) == ["No clear lead this time", "From 48 sparks"]
  [explanation] = tab.texts(css(".report > p")) else panic("there should be one explanation")
  expect explanation.starts_with("Your lead came to 2 ms, give or take 12 ms")
  expect explanation.ends_with(
    "so try holding them on the star. {disagreed} this reading is rough. "
      + "You can also stay out for more sparks, which may bring out a small lead."
  )
}

test "a gale that agreed can disagree after a further round" {
  set_time_limit(600s)
  tab = open_page()
  var player = stand_first_round(tab, [sixty, sixty, Eye { lead: 100 }])
  expect tab.has_text(css(".story"), "fitted to your eye")
  tab.click(skip)
  player.stay_out([sixty, sixty, Eye { lead: 130 }])
  expect tab.has_text(css(".story"), disagreed)
  tab.click(skip)
  expect tab.has_text(css(".report > p"), "{disagreed} this reading is rough.")
  expect reading(tab) == [ahead_by(83), "From 96 sparks", "Before this round: 71 ± 17 ms."]
  expect tab.has_text(css(".report > p"), "give or take 11 ms")
  expect mean_leads(tab) == ["62 ms", "62 ms", "126 ms"]
}
