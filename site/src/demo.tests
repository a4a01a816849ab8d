import test_tabs { css, open_tab, wait }
import ./page_helpers { Ears }
import ./speaker { Speaker }

with test_tabs, Speaker = Ears {}

test "the title's flamingo dances silently, and teaches the chick nothing" {
  tab = open_tab("/")
  wait(900ms)
  expect tab.count(css(".rising")) == 2
  tab.set_frame_rate(4)
  wait(70s)
  expect Speaker.play.calls.is_empty() and tab.stored(:local, "season") is none
  tab.press("space")
  expect tab.count(css(".rising")) == 0
}
