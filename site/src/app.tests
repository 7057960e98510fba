import test_tabs { css, role, wait }
import ./players { await_question, begin_first_watch, open_page, question, sparks_done }

with test_tabs

test "a spark can be answered by button or by key, and only once" {
  tab = open_page()
  begin_first_watch(tab)
  tab.press("left")
  expect tab.is_visible("Keep your eyes on the star.") and sparks_done(tab) == 0
  await_question(tab)
  tab.double_click("Left")
  expect sparks_done(tab) == 1 and tab.texts(css(".said")) == ["Left"]
  await_question(tab)
  for key in ["right", "right"] { tab.press(key) }
  expect sparks_done(tab) == 2 and tab.texts(css(".said")) == ["Right"]
  expect tab.count(css(".pips span")) == 16
}

test "a key that's held down answers nothing" {
  tab = open_page()
  begin_first_watch(tab)
  tab.key_down("left")
  await_question(tab)
  tab.key_repeat("left")
  expect tab.is_visible(question) and sparks_done(tab) == 0
}

test "a missed spark doesn't count, and another comes" {
  tab = open_page()
  begin_first_watch(tab)
  await_question(tab)
  tab.click("Missed it")
  expect not tab.is_visible(question)
  await_question(tab)
  tab.press("down")
  expect not tab.is_visible(question) and sparks_done(tab) == 0
}

test "a pause drops the question, and keeps the answers until the player starts over" {
  tab = open_page()
  begin_first_watch(tab)
  await_question(tab)
  tab.press("left")
  await_question(tab)
  tab.press("escape")
  wait(6s)
  tab.press("left")
  expect tab.is_visible("Paused.") and sparks_done(tab) == 1
  tab.click("Resume")
  await_question(tab)
  tab.click("Pause")
  tab.click("Start over")
  tab.press("escape")
  expect tab.is_visible("Paused.") and sparks_done(tab) == 1
  tab.click("Start over")
  tab.click("Abandon ship")
  begin_first_watch(tab)
  expect sparks_done(tab) == 0
}

test "a reload asks before it loses an answer, and not if there's none" {
  tab = open_page()
  begin_first_watch(tab)
  await_question(tab)
  tab.reload()
  expect tab.browser_messages().is_empty()
  begin_first_watch(tab)
  await_question(tab)
  tab.press("left")
  tab.reload()
  expect tab.browser_messages() == ["Leave site?"]
}

test "a picture that stutters gets no sparks, and the page says why" {
  tab = open_page()
  tab.set_frame_rate(5)
  begin_first_watch(tab)
  wait(15s)
  expect tab.texts(role(:status)) == ["The picture stuttered. Waiting for a smooth pass."]
  tab.set_frame_rate(30)
  await_question(tab)
}

test "no spark is spent while the tab is hidden" {
  tab = open_page()
  begin_first_watch(tab)
  tab.hide()
  wait(60s)
  tab.show()
  expect not tab.is_visible(question)
  await_question(tab)
  tab.press("right")
  expect sparks_done(tab) == 1
}

test "hiding the tab drops the question, and another spark comes by itself" {
  set_time_limit(120s)
  tab = open_page()
  begin_first_watch(tab)
  await_question(tab)
  tab.press("left")
  await_question(tab)
  tab.hide()
  wait(each(1s, 10m))
  tab.show()
  tab.press("left")
  expect tab.texts(role(:status)) == ["Keep your eyes on the star."] and sparks_done(tab) == 1
  await_question(tab)
  tab.press("left")
  expect sparks_done(tab) == 2
}

test "the first screen can read a log that has been edited to an absurd lead" {
  tab = open_page()
  log = `{"entries":[{"at":"2027-02-27T09:00:00Z","lead_ms":-9223372036854775808,"margin_ms":15}]}`
  tab.store(:local, "logbook", log)
  tab.reload()
  expect tab.is_visible("The last voyage in the log found a lead of -9223372036854775808 ms.")
}

test "the page survives someone who presses things at random" {
  set_time_limit(120s)
  tab = open_page()
  begin_first_watch(tab)
  tab.run_random_steps(40)
}
