import ./water { Dancer }

fn lag_for(lags: [Int], dancer: Dancer = :you) -> Int? {
  steady_lag(List.filled_by(lags.size, i => Stamp { dancer, foot: :left, time: i * 560 + lags[i] }))
}

expect lag_for([290, 310, 300, 0, 305, 280, 320, 295]) == 300
expect lag_for([0, 0, 0, -90, -90, -90, -90, -90, -90, -90, -90]) == -90

// Too few, close enough, and all over the place.
expect lag_for([200, 200, 200, 200, 200, 200, 200]) is none
expect lag_for([40, 50, 30, 60, 40, 50, 30, 60]) is none
expect lag_for([-150, 300, 100, 20, 220, -60, 180, 350]) is none

// The chick's lateness isn't yours.
expect lag_for([200, 200, 200, 200, 200, 200, 200, 200], dancer: :chick) is none
