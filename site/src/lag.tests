import ./water { Dancer }

fn lateness_for(latenesses: [Int], dancer: Dancer = :you) -> Int? {
  stamps = List.filled_by(latenesses.size, i => Stamp {
    dancer,
    foot: :left,
    time: i * 560 + latenesses[i],
  })

  offer_for(stamps, 0, 0)?.lateness
}

expect lateness_for([290, 310, 300, 0, 305, 280, 320, 295]) == 300
expect lateness_for([0, 0, 0, -90, -90, -90, -90, -90, -90, -90, -90]) == -90

// These are steady, though some would read as early by themselves, and some as late.
expect lateness_for([380, 425, 395, 400, 430, 390, 370, 410]) == 400
expect lateness_for([-110, -150, -120, -125, -160, -100, -130, -115]) == -120

// Too few, close enough, and all over the place.
expect lateness_for([200, 200, 200, 200, 200, 200, 200]) is none
expect lateness_for([40, 50, 30, 60, 40, 50, 30, 60]) is none
expect lateness_for([-150, 300, 100, 20, 220, -60, 180, 350]) is none

// The chick's lateness isn't yours.
expect lateness_for([200, 200, 200, 200, 200, 200, 200, 200], dancer: :chick) is none

type Lag = Int where 0 <= it <= 400
type Wobble = Int where -19 <= it <= 19

test "stamping on the knocks that you hear and taking the offer leaves you less than 70 ms off" (
  lag: Lag,
  delay: Delay,
  wobbles: [Wobble; 8],
) {
  stamps = List.filled_by(8, i => Stamp {
    dancer: :you,
    foot: :left,
    time: (i + 1) * 560 - delay + lag + wobbles[i],
  })

  if offer_for(stamps, delay, 0) is some(offer) {
    expect (offer.delay - lag).abs() < 70
  } else {
    expect (delay - lag).abs() < 70 + 19
  }
}
