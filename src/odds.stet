// Every chance that the game shows is in tenths, and is settled here by one ten-sided die.
import random

pub type Tenths = Int where 0 <= it <= 10
pub type Roll = Int where 0 <= it <= 9

pub fn roll(edit rng: random.Rng) -> Roll { rng.below(10) }

// Good luck is at the die's low end and bad luck at its high end, so one roll can settle both.
pub fn comes_good(chance: Tenths, face: Roll) -> Bool { face < chance }
pub fn goes_wrong(risk: Tenths, face: Roll) -> Bool { face >= 10 - risk }

// Counts the die's faces for which something happens.
spec fn faces(happens: fn(Roll) -> Bool) -> Int {
  [0, 1, 2, 3, 4, 5, 6, 7, 8, 9].count(face => happens(face))
}

pub proof fn tenths_are_honest(chance: Tenths) {
  claim faces(face => comes_good(chance, face)) == chance
  claim faces(face => goes_wrong(chance, face)) == chance
}

test "the die is fair" {
  var rng = random.new(1), counts = [0; 10]
  for _ in 0..20_000 { counts[roll(edit rng)] += 1 }
  expect counts.all(count => 1850 <= count <= 2150)
}
