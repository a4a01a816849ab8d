import test_tabs { css, open_blank_tab, open_tab, wait }
import ./page_helpers { Ears, wade_in }
import ./speaker { Speaker }

with test_tabs, Speaker = Ears {}

test "the title's flamingo dances silently, and teaches the chick nothing" {
  tab = open_tab("/")
  wait(900ms)
  expect tab.count(css(".rising")) == 2
  tab.set_frame_rate(4)
  wait(70s)
  expect Speaker.play.calls.is_empty() and tab.stored(:local, "season") is none
  tab.press("space")
  expect tab.count(css(".rising")) == 0
}

test "with reduced motion the title's flamingo keeps still, but your own morsels rise" {
  tab = open_blank_tab()
  tab.set_reduced_motion(true)
  tab.visit("/")
  wait(900ms)
  expect tab.count(css(".rising")) == 0
  tab.press("space")
  wade_in(tab)
  tab.press("f")
  wait(900ms)
  expect tab.count(css(".rising.kind-shrimp")) == 1
}
