import test_tabs { BrowserTab, css, wait }
import ../page_helpers { Ears, one_beat, open_briefing, perform, wade_in }
import ../players { season_of }
import ../speaker { Speaker }

with test_tabs, Speaker = Ears {}

fn depth_of(tab: BrowserTab, selector: Str) -> F64 {
  transform = tab.attribute(css(selector), "transform") else panic("it has no transform")
  (_, some(y)) = transform.replace(")", "").cut(' ') else panic("it isn't a translation")
  y.to_float() else panic("it isn't a number")
}

test "each morsel is drawn as far up as it has risen, over the mud that it came from" {
  tab = open_briefing(season_of([(:first_light, "L......."), (:nursery, "L.......")]))
  expect tab.texts(css(".underfoot text")) == ["seeds · 4 beats"]
  wade_in(tab)
  wait(one_beat * 16)
  expect tab.texts(css(".underfoot text")) == ["left: seeds 4 · right: shrimp 2"]
  expect tab.count(css(".rising")) == 0

  // The mud is at 815 and the surface at 610.
  tab.set_frame_rate(60)
  perform(tab, "F.J")
  expect depth_of(tab, ".kind-seed > .morsel").is_near(815.0 - 205.0 * 0.75, 4.0)
  expect depth_of(tab, ".kind-shrimp > .morsel").is_near(815.0 - 205.0 * 0.5, 4.0)
  perform(tab, "..")
  expect tab.count(css(".rising")) == 0
}

test "the chick is seen to peep for the beat before its note, and that morsel is marked" {
  tab = open_briefing(season_of([(:first_light, "L.......")]))
  wade_in(tab)
  perform(tab, "..........F")
  wait(300ms)
  expect tab.is_visible("peep peep!") and tab.count(css(".rising.wanted")) == 1
  wait(one_beat)
  expect not tab.is_visible("peep peep!")
}

test "on a phone, the counts are clear of the flamingo" {
  size = each((390, 800), (360, 700), (320, 520))
  tab = open_briefing()
  tab.resize(size.0, size.1)
  wade_in(tab)
  (counts, flamingo) = (tab.bounding_box(css(".counts")), tab.bounding_box(css(".flamingo")))
  expect counts.y + counts.height + 16.0 < flamingo.y
}
