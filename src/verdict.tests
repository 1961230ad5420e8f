// A helper for the tests of each section's reader.
import ./sections { Mistake }

// Returns the mistake that stops this reading. If none does, its message is just "accepted".
pub fn verdict_on<T>(reading: fn() -> T fails Mistake) -> Mistake {
  _ = reading() catch mistake { return mistake }
  Mistake { message: "accepted" }
}
