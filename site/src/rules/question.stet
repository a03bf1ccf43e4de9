// What the stonecutter can be asked about: one stretch of the stone, or two spliced together.
import json { Json }

// The letters at `from..to`.
pub data Stretch { from: Size, to: Size } where from < to
pub Stretch is Json

pub data Question { first: Stretch, second: Stretch? = none }
pub Question is Json

// The stretch that has these two letters as its ends, whichever of them comes first.
pub fn Stretch.between(one: Size, other: Size) -> Stretch {
  Stretch { from: min(one, other), to: max(one, other) + 1 }
}

pub fn Stretch.on(self, letters: Str) -> Str { letters[@from..@to] }

pub fn Question.stretches(self) -> List<Stretch> {
  if @second is some(second) { [@first, second] } else { [@first] }
}

pub fn Question.fits(self, letters: Str) -> Bool {
  claim result == (@first.to <= letters.size and (@second?.to else 0) <= letters.size)

  @stretches().all(stretch => stretch.to <= letters.size)
}

// Whether `asked` is just the letters that this picks out of the inscription. A splice leaves no
// seam, so a word may run across it.
pub spec fn Question.spells(self, letters: [u8], asked: [u8]) -> Bool {
  match @second {
    some(second) => asked == letters[@first.from..@first.to] + letters[second.from..second.to]
    none => asked == letters[@first.from..@first.to]
  }
}

pub fn Question.on(self, letters: Str) -> Text {
  claim @fits(letters) and @spells(letters, result)

  if @second is some(second) { @first.on(letters) + second.on(letters) } else { @first.on(letters) }
}
