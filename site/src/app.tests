import test_tabs { css, open_tab }

with test_tabs

test "every tooltip is on something that can have the focus" {
  tab = open_tab("/")
  tab.focus("high beep, 0 to 80 ms")
  expect tab.count(css("[data-tip]")) > 0
  expect tab.texts(css("[data-tip]:not(button, input, select, a)")) == []
}

test "random use doesn't break the page" {
  set_time_limit(120s)
  open_tab("/").run_random_steps(60)
}
