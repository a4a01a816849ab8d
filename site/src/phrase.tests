import ./beats { time_of }

fn stamp(foot: Foot, beat: Int, late: Int = 0, dancer: Dancer = :you) -> Stamp {
  Stamp { dancer, foot, time: time_of(beat) + late }
}

expect written("L.RB....")[..4] == [:left, :rest, :right, :both]

test "your phrases leave out sloshes, stillness and the chick's own stamps" {
  stamps = [
    stamp(:left, 0),
    stamp(:right, 1, late: 250),
    stamp(:right, 2, dancer: :chick),
    stamp(:left, 7),
    stamp(:right, 7, late: 30),
    stamp(:right, 16, late: -100),
  ]
  expect your_phrases(stamps, 3) == [written("L......B"), written("R.......")]
  expect your_phrases(stamps, 2) == [written("L......B")]
}
