import test_tabs { css, open_tab, wait }

with test_tabs

test "the wheel waits for a kick, and then coasts to a stop" {
  tab = open_tab("/")
  tab.set_frame_rate(5)
  wait(2s)
  expect tab.texts(css("#speed")) == ["0 rpm"]
  tab.click("Kick")
  expect tab.texts(css("#speed")) == ["15 rpm"]
  wait(10s)
  expect tab.texts(css("#speed")) == ["10 rpm"]
  tab.click("Brake")
  expect tab.texts(css("#speed")) == ["5 rpm"]
  wait(30s)
  expect tab.texts(css("#speed")) == ["0 rpm"]
}
