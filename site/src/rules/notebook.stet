// All that a player has done with one stone. It holds no answers and no score. Those are worked out
// from the stone each time, so that they can't go stale.
import json { Json }
import ./pencil { Pencil }
import ./question { Question }
import ./reading { space_out }
import ./stone { Stone }

pub const shard_cost = 3

pub data Notebook {
  pencil: Pencil = Pencil {},
  questions: List<Question> = [],
  readings_shown: List<List<Text>> = [],
  shards: List<Text> = [],
}

pub Notebook is Json

pub data Answer { question: Question, letters: Text, is_yes: Bool }
pub type Verdict = unfinished | refused | accepted

// Asking about the same letters again is free, wherever on the stone they were taken from.
pub fn Notebook.ask(edit self, stone: Stone, question: Question) -> Answer {
  // He says yes exactly when a division exists. So nothing in the notebook affects his answer.
  claim result.is_yes == stone.can_divide(question.on(stone.letters))
  claim identical(@pencil, old @pencil)

  answer = answer_to(question, stone)
  if @recall(stone, answer.letters) is none { @questions.push(question) }
  answer
}

fn answer_to(question: Question, stone: Stone) -> Answer {
  letters = question.on(stone.letters)
  Answer { question, is_yes: stone.says_yes(letters), letters }
}

pub fn Notebook.answers(self, stone: Stone) -> List<Answer> {
  claim every answer in result { answer.is_yes == stone.can_divide(answer.letters) }

  // A saved notebook may have been damaged, and hold a question that runs off the stone.
  @questions
    .filter(question => question.fits(stone.letters))
    .map(question => answer_to(question, stone))
}

// What he said about these letters, if he has been asked.
pub fn Notebook.recall(self, stone: Stone, letters: Str) -> Bool? {
  claim if result is some(is_yes) { is_yes == stone.can_divide(letters) }

  @answers(stone).first_where(answer => answer.letters == letters).map(answer => answer.is_yes)
}

// A hint: finds a potsherd with a real word on it, and lists that. A word is only paid for once.
pub fn Notebook.dig(edit self, stone: Stone) -> Text? {
  claim if result is some(word) {
    stone.knows(word) and @pencil.has(word)
  } else {
    identical(self, old self)
  }

  word = try stone.word_missing_from(@pencil.words())
  if not @shards.has(word) { @shards.push(word) }
  @pencil.write(word)
  word
}

// Shows the stonecutter where the word list puts the spaces.
pub fn Notebook.show_reading(edit self, stone: Stone) -> Verdict {
  // A player who has listed just the real words, in any order, is never turned away.
  claim if stone.has_vocabulary(@pencil.words()) { result == :accepted }

  // Nobody wins without every real word, and a win is recorded.
  claim if result == :accepted {
    stone.word_missing_from(@pencil.words()) is none and @is_solved(stone)
  }

  pieces = space_out(@pencil.words(), stone.letters)
  if not pieces.all(piece => piece.is_word) { return :unfinished }
  words = pieces.map(piece => piece.text)
  if not @readings_shown.has(words) { @readings_shown.push(words) }
  if stone.reads_as(words) { :accepted } else { :refused }
}

pub fn Notebook.is_solved(self, stone: Stone) -> Bool {
  @readings_shown.any(words => stone.reads_as(words))
}

// How far the player has got. A reading is `ready` if it covers the stone and hasn't been shown
// yet.
pub type Stage = loose(letters: Int) | ready | refused | solved

pub fn Notebook.stage(self, stone: Stone) -> Stage {
  if @is_solved(stone) { return :solved }
  pieces = space_out(@pencil.words(), stone.letters)
  loose = pieces.count(piece => not piece.is_word)
  if loose > 0 { return :loose(loose) }
  if @readings_shown.has(pieces.map(piece => piece.text)) { :refused } else { :ready }
}

pub fn Notebook.wrong_readings(self, stone: Stone) -> Int {
  @readings_shown.count(words => not stone.reads_as(words))
}

// The number of questions spent. A reading that he refused counts as one.
pub fn Notebook.cost(self, stone: Stone) -> Int {
  @answers(stone).size + @wrong_readings(stone) + shard_cost * @shards.size
}
