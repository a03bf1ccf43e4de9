// The player's guesses: a list of words, and marks between letters.
import json { Json }

// A word keeps its pigment for as long as it's on the list.
pub data Entry { key word: Text, pigment: Size }
pub Entry is Json

// A mark is the position of the letter after it. No word is laid across one that's in force.
pub data Pencil { entries: List<Entry> = [], marks: List<Size> = [] }
pub Pencil is Json

pub fn Pencil.words(self) -> List<Text> { @entries.map(entry => entry.word) }

pub fn Pencil.has(self, word: Str) -> Bool { @entries.any(entry => entry.word == word) }

pub fn Pencil.pigment_of(self, word: Str) -> Size? {
  @entries.first_where(entry => entry.word == word).map(entry => entry.pigment)
}

pub fn Pencil.write(edit self, word: Str) {
  claim @words()
    == if (old self).has(word) { (old self).words() } else { (old self).words() + [word] }
  claim identical(@marks, old @marks)

  if @has(word) { return }
  var pigment: Size = 0
  while @entries.any(entry => entry.pigment == pigment) { pigment += 1 }
  @entries.push(Entry { word, pigment })
}

pub fn Pencil.erase(edit self, word: Str) {
  claim @words() == (old self).words().filter(other => other != word)
  claim identical(@marks, old @marks)

  @entries.retain(entry => entry.word != word)
}

pub fn Pencil.toggle_mark(edit self, at: Size) {
  claim identical(@entries, old @entries)

  // The other marks stay just as they were.
  claim @marks
    == if (old @marks).has(at) {
      (old @marks).filter(mark => mark != at)
    } else {
      old @marks + [at]
    }

  if @marks.has(at) { @marks.retain(mark => mark != at) } else { @marks.push(at) }
}
