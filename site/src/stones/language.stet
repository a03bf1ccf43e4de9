// Invents the words of a language. It only proposes them: Stone decides whether they make a puzzle.
import random { Rng }

// With so few sounds, fragments repeat by accident as well as because they're words.
data Sounds { vowels: List<Text>, consonants: List<Text> }

const all_vowels: List<Text> = ["a", "e", "i", "o", "u"]

const all_consonants: List<Text> = [
  "b", "d", "g", "h", "k", "l", "m", "n", "p", "r", "s", "t", "v", "z",
]

// C stands for a consonant, V for a vowel, and _ for a shorter word.
const short_shapes: List<Text> = ["CV", "VC", "VCV", "CVC"]
const plain_shapes: List<Text> = ["CVC", "VCV", "CVCV", "VCVC", "CVVC", "CVCVC"]
const hiding_shapes: List<Text> = ["_CV", "_VC", "CV_", "VC_", "CV_V"]

// Returns different words, of which about one in four hides in another.
pub fn invent_words(count: Int, edit rng: Rng) -> List<Text> {
  sounds = Sounds { vowels: rng.sample(all_vowels, 3), consonants: rng.sample(all_consonants, 6) }
  var words = Set<Text>()
  for _ in 0..count.ceil_div(4) {
    short = sounds.fill(pick(short_shapes, edit rng), "", edit rng)
    words.add(sounds.fill(pick(hiding_shapes, edit rng), short, edit rng))
    words.add(short)
  }

  while words.size < count {
    words.add(sounds.fill(pick(plain_shapes, edit rng), "", edit rng))
  }

  rng.sample(words.keys(), count)
}

fn Sounds.fill(self, shape: Str, inner: Str, edit rng: Rng) -> Text {
  var word = ""
  for slot in shape.bytes {
    match slot {
      'C' => word.add(pick(@consonants, edit rng))
      'V' => word.add(pick(@vowels, edit rng))
      else => word.add(inner)
    }
  }

  word
}

pub fn pick<T: Copy>(choices: [T], edit rng: Rng) -> T { choices[rng.below(choices.size)] }
