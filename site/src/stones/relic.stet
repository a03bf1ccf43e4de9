// A stone together with what it looks like and what it means.
import ../rules/stone { Stone, hides_in }

pub data Gloss { word: Text, meaning: Text }
pub data Verse { glosses: List<Gloss>, english: Text }

pub type Rock = sandstone | limestone | marble | clay | granite | greenstone
pub type Shape = slab | arch | gable | broken
pub type Emblem = door | drops | paw | flea | ship | sun | crown | pickaxe
pub data Look { rock: Rock, shape: Shape, emblem: Emblem }

pub type Relic {
  pub readonly title: Text,
  pub readonly caption: Text,
  pub readonly look: Look,
  pub readonly verses: List<Verse>,
  pub readonly stone: Stone,
}
  // The poem that's revealed is the stone's one true division, word for word.
  claim @stone.divides_into(@verses.flat_map(verse => verse.glosses).map(gloss => gloss.word))

// Fails with a Flaw if the verses wouldn't make a fair puzzle.
pub fn Relic.new(title: Str, caption: Str, look: Look, verses: [Verse]) -> Relic {
  claim if succeeds { result.verses == verses }

  words = verses.flat_map(verse => verse.glosses).map(gloss => gloss.word)
  Relic { title, caption, look, verses, stone: Stone(words) }
}

// The inscription's words in order, each with its meaning.
pub fn Relic.glosses(self) -> List<Gloss> {
  claim @stone.divides_into(result.map(gloss => gloss.word))

  @verses.flat_map(verse => verse.glosses)
}

pub fn Relic.words(self) -> List<Text> {
  claim @stone.divides_into(result)

  @glosses().map(gloss => gloss.word)
}

// Each word that hides in another, with the word that it hides in.
pub fn Relic.hidden_words(self) -> List<(Gloss, Gloss)> {
  glosses = @glosses()
  var pairs = List<(Gloss, Gloss)>()
  for short in glosses {
    for long in glosses {
      if hides_in(short.word, long.word) and not pairs.has((short, long)) {
        pairs.push((short, long))
      }
    }
  }

  pairs
}
