import test_tabs { css }
import ./players { await_question, open_page, sparks_done }

with test_tabs

test "practice says which side each spark was on, and doesn't count" {
  set_time_limit(120s)
  tab = open_page()
  tab.click("Come aboard")
  tab.click("Try a few")
  lessons = [
    ("Left", "Yes, it was on the left", "45 cm behind", "Next spark"),
    ("Right", "No, it was on the left", "48 cm ahead", "Next spark"),
    ("Right", "Yes, it was on the right", "45 cm behind", "Next spark"),
    ("Left", "No, it was on the right", "48 cm ahead", "Finish practice"),
  ]
  for index, (said, verdict, gap, button) in lessons {
    await_question(tab)
    expect sparks_done(tab) == index
    tab.click(said)
    expect tab.texts(css("h1")) == [verdict] and tab.texts(css(".frozen strong")) == [gap]
    expect tab.is_focused(button)
    tab.press("enter")
  }

  tab.click("Take the watch")
  expect tab.is_visible("Long swell") and sparks_done(tab) == 0
}

test "practice can be left partway" {
  tab = open_page()
  tab.click("Come aboard")
  tab.click("Try a few")
  await_question(tab)
  tab.press("left")
  tab.click("Skip practice")
  expect tab.is_visible("Take the watch")
}
