test "a shrimp rings once through a pause before its note, one after it, and one in the count-in" {
  events = [
    Event.press(:stamp(:left), 0), :frame(800), :pause(1000), :pause(1150), :pause(-900),
    :frame(9000),
  ]
  counts =
    [1, 2, 3].map(beat => listen_for(beat, :lagoon(:first_light), Season(), events).heard.size)
  expect counts == [0, 1, 0]
}
