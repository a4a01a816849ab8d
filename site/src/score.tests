import test_tabs { css, wait }
import ./page_helpers { Ears, counts, one_beat, open_briefing, perform, wade_in }
import ./players { season_of }
import ./speaker { Speaker }

with test_tabs, Speaker = Ears {}

test "the ribbon ties each stamp to the beat where its note arrives" {
  tab = open_briefing()
  expect tab.texts(css(".suggested text")) == ["F", "J", "F", "J"]
  wade_in(tab)
  wait(one_beat * 39)
  perform(tab, "JFv")
  expect tab.texts(css(".tie text")) == ["J", "F"]
  expect tab.attribute(css(".tie.fate-eaten"), "transform") == "translate({39 * 52} 0)"
  expect tab.attribute(css(".fate-eaten .note"), "transform") == "translate(104 22) scale(0.65)"
  expect tab.attribute(css(".tie.fate-coming"), "transform") == "translate({40 * 52} 0)"
  expect tab.attribute(css(".fate-coming .note"), "transform") == "translate(208 22) scale(0.65)"
}

test "the wreath has a berry for each morsel, and agrees with the counts" {
  tab = open_briefing(season_of([(:first_light, "L.......")]))
  wade_in(tab)
  perform(tab, "FJvvFJvF..F")
  wait(one_beat * 126)
  expect counts(tab) == "Eaten 3, Fed 1, Missed 2"
  berries = ["eaten", "fed", "missed"].map(fate => tab.count(css(".fate-{fate} .berry")))
  expect berries == [3, 1, 2]

  // The chick's shrimp came on beat 12 of 136, which is 31.8° round a circle of radius 66.
  place =
    ["cx", "cy"].map(axis => tab.attribute(css(".fate-fed .berry"), axis)?.to_float()?.round())
  expect place == [35.0, -56.0]
}

test "the caption coaches a beginner, and the band's lights follow the music" {
  tab = open_briefing()
  perform(tab, "v.")
  expect tab.is_visible("Listen for four beats…")
  wait(one_beat * 3 + 280ms)
  expect tab.is_visible("Stamp with the flock's calls, or make up a step of your own.")
  tab.press("f")
  expect tab.is_visible("That stamp fell between two beats, and stirred nothing.")
  wait(280ms)
  perform(tab, "FJ")
  expect tab.is_visible("Dip your beak just as a morsel rings.")
  expect tab.texts(css(".band .lit")) == ["drone"]
  perform(tab, "vv")
  expect tab.texts(css(".band .lit")) == ["drone", "bass"]
}
