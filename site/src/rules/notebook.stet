// All that a player has done with one stone. It holds no answers and no score. Those are worked out
// from the stone each time, so that they can't go stale.
import json { Json }
import ./division { divides, has_division }
import ./pencil { Pencil }
import ./question { Question }
import ./reading { count_loose }
import ./spacing { Spacing }
import ./stone { Stone }

pub const shard_cost = 3

pub data Notebook {
  pencil: Pencil = Pencil {},
  questions: List<Question> = [],
  readings_shown: List<List<Text>> = [],
  shards: List<Text> = [],
}

pub Notebook is Json

pub data Answer { question: Question, letters: Text, is_yes: Bool }
pub type Verdict = unfinished | refused | accepted

// Whether this is the truth about its own question's letters.
pub spec fn Answer.is_true_of(self, stone: Stone) -> Bool {
  @question.fits(stone.letters)
    and @question.spells(stone.letters, @letters)
    and @is_yes == stone.can_divide(@letters)
}

// Whether he'd have given the other answer, if these were his words.
pub fn Answer.conflicts_with(self, words: [Text]) -> Bool {
  claim result == (@is_yes != has_division(words, @letters))

  @is_yes != divides(words, @letters)
}

pub spec fn Notebook.has_asked(self, stone: Stone, letters: Str) -> Bool {
  any question in @questions {
    question.fits(stone.letters) and question.spells(stone.letters, letters)
  }
}

// Asking about the same letters again is free, wherever on the stone they were taken from.
pub fn Notebook.ask(edit self, stone: Stone, question: Question) -> Answer {
  // He says yes exactly when a division exists. So nothing in the notebook affects his answer.
  claim result.question == question and result.is_true_of(stone)

  // The page shows what's recalled, so that has to be the answer that he gave.
  claim if @recall(stone, result.letters) returns recalled { recalled == result.is_yes }

  // New letters add one answer after the earlier ones, and nothing else changes.
  claim if (old self).has_asked(stone, result.letters) {
    identical(self, old self)
  } else {
    identical(self, Notebook { ..old self, questions: @questions })
      and @answers(stone) == (old self).answers(stone) + [result]
  }

  claim @spent(stone)
    == (old self).spent(stone) + if (old self).has_asked(stone, result.letters) { 0 } else { 1 }

  answer = answer_to(question, stone)
  if @recall(stone, answer.letters) is none { @questions.push(question) }
  answer
}

fn answer_to(question: Question, stone: Stone) -> Answer {
  claim result.question == question and result.is_true_of(stone)

  letters = question.on(stone.letters)
  Answer { question, is_yes: stone.says_yes(letters), letters }
}

pub fn Notebook.answers(self, stone: Stone) -> List<Answer> {
  // Each question has its own answer, in the order that they were asked.
  claim result.map(answer => answer.question)
    == @questions.filter(question => question.fits(stone.letters))
  claim every answer in result { answer.is_true_of(stone) }

  // A saved notebook may have been damaged, and hold a question that runs off the stone.
  @questions
    .filter(question => question.fits(stone.letters))
    .map(question => answer_to(question, stone))
}

// What he said about these letters, if he has been asked.
pub fn Notebook.recall(self, stone: Stone, letters: Str) -> Bool? {
  // No answer is forgotten, and none is given unasked.
  claim (result is not none) == @has_asked(stone, letters)
  claim if result is some(is_yes) { is_yes == stone.can_divide(letters) }

  @answers(stone).first_where(answer => answer.letters == letters).map(answer => answer.is_yes)
}

// Only a save that was edited from outside can break this.
pub spec fn Notebook.has_real_shards(self, stone: Stone) -> Bool {
  every shard in @shards { stone.knows(shard) }
}

// A hint: finds a potsherd with a real word on it, and lists that. If no word is missing, the shard
// bears out a listed one, since a dig that found nothing would give that away unpaid.
pub fn Notebook.dig(edit self, stone: Stone) -> Text? {
  spec before = old self
  spec erased = before.shards.first_where(shard => not before.pencil.has(shard))

  // An erased shard comes back first, so no word is paid for twice.
  claim if erased is not none { result == erased and identical(@shards, before.shards) }

  // Otherwise there's a new one, with a real word, until they've all been dug up.
  claim (result is none) == (erased is none and stone.word_missing_from(before.shards) is none)
  claim if erased is none and result is some(word) {
    stone.knows(word) and not before.shards.has(word) and @shards == before.shards + [word]
  }

  claim @spent(stone)
    == before.spent(stone) + if erased is none and result is not none { 3 } else { 0 }

  // It lists a new word for as long as one is missing, and disturbs nothing else.
  claim if result is some(word) {
    if before.pencil.has(word) {
      @pencil.words() == before.pencil.words() and stone.word_missing_from(@pencil.words()) is none
    } else {
      @pencil.words() == before.pencil.words() + [word]
    }
  } else {
    identical(self, before) and stone.word_missing_from(@pencil.words()) is none
  }

  claim identical(self, Notebook { ..before, pencil: @pencil, shards: @shards })
  claim identical(@pencil.marks, before.pencil.marks)

  word = @shards.first_where(shard => not @pencil.has(shard))
    else stone.word_missing_from(@pencil.words())
    else try stone.word_missing_from(@shards)
  if not @shards.has(word) { @shards.push(word) }
  @pencil.write(word)
  word
}

pub fn Notebook.spacing(self, stone: Stone) -> Spacing {
  // So what's claimed of a spacing holds of this list, these marks and these letters.
  claim result == Spacing(@pencil.words(), @pencil.marks, stone.letters)

  Spacing(@pencil.words(), @pencil.marks, stone.letters)
}

// Shows the stonecutter where the word list and the marks put the spaces.
pub fn Notebook.show_reading(edit self, stone: Stone) -> Verdict {
  // A player who has listed just the real words is never turned away, wherever their marks are.
  claim if stone.has_vocabulary(@pencil.words()) { result == :accepted }

  // Nobody wins without every real word, and a win is recorded.
  claim if result == :accepted {
    stone.word_missing_from(@pencil.words()) is none and @is_solved(stone)
  }

  // He judges the spacing that's on the stone, once the list can cover it.
  claim (result == :unfinished) == not has_division(@pencil.words(), stone.letters)
  claim if result != :unfinished {
    (result == :accepted) == stone.divides_into(@spacing(stone).reading())
  }

  // The page shows the stage, so that has to follow his verdict.
  claim @is_solved(stone) == (result == :accepted or (old self).is_solved(stone))
  claim if result == :refused and not @is_solved(stone) {
    if @stage(stone) returns stage { stage == :refused }
  }

  claim identical(self, Notebook { ..old self, readings_shown: @readings_shown })
  claim if result == :unfinished { identical(self, old self) }
  claim every shown in old @readings_shown { @readings_shown.has(shown) }

  // Only a wrong reading costs a question, and only the first time that it's shown.
  spec is_new = old (not @readings_shown.has(@spacing(stone).reading()))
  claim @spent(stone) == (old self).spent(stone) + if result == :refused and is_new { 1 } else { 0 }

  spaced = @spacing(stone)
  if not spaced.pieces.all(piece => piece.is_word) { return :unfinished }
  words = spaced.reading()
  if not @readings_shown.has(words) { @readings_shown.push(words) }
  if stone.reads_as(words) { :accepted } else { :refused }
}

pub fn Notebook.is_solved(self, stone: Stone) -> Bool {
  claim result == any words in @readings_shown { stone.divides_into(words) }

  @readings_shown.any(words => stone.reads_as(words))
}

// How far the player has got. A reading is `ready` if it covers the stone and hasn't been shown
// yet.
pub type Stage = loose(letters: Int) | ready | refused | solved

pub fn Notebook.stage(self, stone: Stone) -> Stage {
  claim (result == :solved) == @is_solved(stone)
  claim if result != :solved {
    (result is :loose(_)) == not has_division(@pencil.words(), stone.letters)
  }

  claim if result is :loose(letters) { letters == count_loose(@spacing(stone).pieces) }

  // He's never said to have refused a reading that he hasn't been shown.
  claim if result is :ready | :refused {
    (result == :refused) == @readings_shown.has(@spacing(stone).reading())
  }

  // The page offers to show only a reading that's ready, so the right list has to get there.
  claim if stone.has_vocabulary(@pencil.words()) { result is :ready | :solved }

  if @is_solved(stone) { return :solved }
  spaced = @spacing(stone)
  loose = spaced.pieces.count(piece => not piece.is_word)
  if loose > 0 { return :loose(loose) }
  if @readings_shown.has(spaced.reading()) { :refused } else { :ready }
}

pub fn Notebook.wrong_readings(self, stone: Stone) -> Int {
  @readings_shown.count(words => not stone.reads_as(words))
}

// The number of questions spent. A reading that he refused counts as one.
pub fn Notebook.cost(self, stone: Stone) -> Int {
  claim result == @spent(stone)

  @answers(stone).size + @wrong_readings(stone) + shard_cost * @shards.size
}

pub spec fn Notebook.spent(self, stone: Stone) -> Int {
  @questions.count(question => question.fits(stone.letters))
    + @readings_shown.count(words => not stone.divides_into(words))
    + 3 * @shards.size
}
