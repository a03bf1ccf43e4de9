// What follows from the answers and shards that the player has paid for. Findings hold no stone, so
// nothing that's worked out from them can give one away.
import ./division { divides, has_division, is_division }
import ./notebook { Answer, Notebook }
import ./reading { space_out }
import ./stone { Stone, distinct }

// The answers and the shards are each in the order that they came.
pub data Findings { answers: List<Answer>, shards: List<Text> }

pub fn Findings.new(notes: Notebook, stone: Stone) -> Findings {
  claim result.answers == notes.answers(stone) and result.shards == notes.shards

  Findings { answers: notes.answers(stone), shards: notes.shards }
}

// The letters that he's known to take.
pub fn Findings.sure(self) -> List<Text> {
  claim every letters: Text {
    result.has(letters)
      == (@shards.has(letters)
        or any answer in @answers { answer.is_yes and answer.letters == letters })
  }

  @answers.filter(answer => answer.is_yes).map(answer => answer.letters) + @shards
}

pub spec fn rules_out(answer: Answer, letters: Text, sure: [Text]) -> Bool {
  not answer.is_yes and has_division(sure + [letters], answer.letters)
}

// The earliest letters that he refused, and couldn't have if he took these.
pub fn Findings.ruling_out(self, letters: Str) -> Text? {
  claim result == @answers
    .first_where(answer => rules_out(answer, letters, @sure()))
    .map(answer => answer.letters)

  supposed = @sure() + [letters]
  @answers
    .first_where(answer => not answer.is_yes and divides(supposed, answer.letters))
    .map(answer => answer.letters)
}

// Whether the letters divide into two or more sure parts.
pub fn Findings.is_several_words(self, letters: Str) -> Bool {
  claim result == any parts: [Text] { parts.size >= 2 and is_division(@sure(), letters, parts) }

  others = @sure().filter(part => part != letters)
  proof division.several_are_others(@sure(), others, letters)
  letters != "" and divides(others, letters)
}

pub type Forecast = yes(parts: List<Text>) | no(refused: Text)

// What he's bound to say about letters that he hasn't been asked about, if that's settled.
pub fn Findings.forecast(self, letters: Str) -> Forecast? {
  spec is_new = every answer in @answers { answer.letters != letters }
  claim (result is some(:yes(_))) == (is_new and has_division(@sure(), letters))
  claim if result is some(:yes(parts)) { is_division(@sure(), letters, parts) }
  claim if result is some(:no(refused)) { is_new and @ruling_out(letters) == refused }
  claim if result is none and is_new { @ruling_out(letters) is none }

  if @answers.any(answer => answer.letters == letters) { return none }
  pieces = space_out(@sure(), [], letters)
  if pieces.all(piece => piece.is_word) { return :yes(pieces.map(piece => piece.text)) }
  :no(try @ruling_out(letters))
}

// A reading gets the first of these that applies.
pub type Objection =
  | conflict(Answer)
  | left_out(shard: Text)
  | used_once(word: Text)
  | miscount(used: Int)

// Why a reading can't be right. It's a row of words that covers the stone.
pub fn Findings.objection_to(self, reading: [Text], vocabulary_size: Int) -> Objection? {
  spec conflict =
    @answers.first_where(answer => answer.is_yes != has_division(reading, answer.letters))
  spec left_out = @shards.first_where(shard => not reading.has(shard))
  spec lone = reading.first_where(word => reading.count(other => other == word) < 2)
  spec used = distinct(reading).size
  claim result == match (conflict, left_out, lone) {
    (some(answer), _, _) => some(Objection.conflict(answer))
    (_, some(shard), _) => some(Objection.left_out(shard))
    (_, _, some(word)) => some(Objection.used_once(word))
    else => if used == vocabulary_size { none } else { some(Objection.miscount(used)) }
  }

  words = distinct(reading)
  if @answers.first_where(answer => answer.conflicts_with(words)) is some(answer) {
    return :conflict(answer)
  }

  if @shards.first_where(shard => not reading.has(shard)) is some(shard) { return :left_out(shard) }
  if reading.first_where(word => reading.count(other => other == word) == 1) is some(word) {
    return :used_once(word)
  }

  if words.size != vocabulary_size { :miscount(words.size) } else { none }
}
