// Stones without end. Each is a list of omens, in a language that's invented from its number.
import random { Rng }
import ./language { invent_words, pick }
import ./relic { Gloss, Look, Relic, Rock, Shape, Verse }

const nouns: List<Text> = [
  "moon", "wolf", "river", "queen", "crow", "fire", "child", "goat", "wind", "oak", "owl", "tide",
  "bee", "ghost", "snow", "fox", "star", "smith", "road", "toad",
]

const verbs: List<Text> = [
  "follow", "fear", "feed", "wake", "hide", "love", "forget", "outwit", "guard", "call", "greet",
  "mock",
]

const most_attempts = 1000

// The same number always gives the same stone, so that a link to one can be shared.
pub fn dig_up(number: Int) -> Relic {
  var rng = random.new(number)
  look = Look { rock: pick(Rock.all, edit rng), shape: pick(Shape.all, edit rng), emblem: :pickaxe }
  word_count = rng.between(6, 12)
  for _ in 0..most_attempts {
    verses = compose(word_count, edit rng)

    // Now and then the words have a second division or are offensive, and the next ones are tried.
    return Relic(
      "Quarry Stone {number}",
      "A list of omens, in a language of its own.",
      look,
      verses,
    ) catch _ {
      continue
    }
  }

  panic("the quarry has no sound stone for {number}")
}

// Each verse is a noun, a verb and another noun.
fn compose(word_count: Int, edit rng: Rng) -> List<Verse> {
  words = invent_words(word_count, edit rng)
  actions = give_meanings(words[..word_count / 3], verbs, edit rng)
  things = give_meanings(words[word_count / 3..], nouns, edit rng)

  // Every thing acts on the next one round a circle, which uses each of them twice.
  var verses = List<Verse>()
  for at, subject in things {
    (verb, object) = (actions[at % actions.size], things[(at + 1) % things.size])
    english = "The {subject.meaning} will {verb.meaning} the {object.meaning}."
    verses.push(Verse { glosses: [subject, verb, object], english })
  }

  rng.shuffle(edit verses)
  verses
}

fn give_meanings(words: [Text], choices: [Text], edit rng: Rng) -> List<Gloss> {
  meanings = rng.sample(choices, words.size)
  List.filled_by(words.size, at => Gloss { word: words[at], meaning: meanings[at] })
}
