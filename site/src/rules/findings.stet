// What follows from the answers and shards that the player has paid for. Findings hold no stone, so
// nothing that's worked out from them can give one away.
import ./division { divides }
import ./notebook { Answer, Notebook }
import ./reading { space_out }
import ./stone { Stone, distinct }

// The answers and the shards are each in the order that they came.
pub data Findings { answers: List<Answer>, shards: List<Text> }

pub fn Findings.new(notes: Notebook, stone: Stone) -> Findings {
  Findings { answers: notes.answers(stone), shards: notes.shards }
}

// The letters that he's known to take.
fn Findings.sure(self) -> List<Text> {
  @answers.filter(answer => answer.is_yes).map(answer => answer.letters) + @shards
}

// The earliest letters that he refused, and couldn't have if he took these.
pub fn Findings.ruling_out(self, letters: Str) -> Text? {
  supposed = @sure() + [letters]
  @answers
    .first_where(answer => not answer.is_yes and divides(supposed, answer.letters))
    .map(answer => answer.letters)
}

// Whether the letters divide into two or more sure parts.
pub fn Findings.is_several_words(self, letters: Str) -> Bool {
  letters != "" and divides(@sure().filter(part => part != letters), letters)
}

pub type Forecast = yes(parts: List<Text>) | no(refused: Text)

// What he's bound to say about letters that he hasn't been asked about, if that's settled.
pub fn Findings.forecast(self, letters: Str) -> Forecast? {
  if @answers.any(answer => answer.letters == letters) { return none }
  pieces = space_out(@sure(), letters)
  if pieces.all(piece => piece.is_word) { return :yes(pieces.map(piece => piece.text)) }
  :no(try @ruling_out(letters))
}

// A reading gets the first of these that applies.
pub type Objection =
  | conflict(Answer)
  | left_out(shard: Text)
  | used_once(word: Text)
  | miscount(used: Int)

// Why a reading can't be right. It's a row of words that covers the stone.
pub fn Findings.objection_to(self, reading: [Text], vocabulary_size: Int) -> Objection? {
  words = distinct(reading)
  if @answers.first_where(answer => answer.conflicts_with(words)) is some(answer) {
    return :conflict(answer)
  }

  if @shards.first_where(shard => not reading.has(shard)) is some(shard) { return :left_out(shard) }
  if reading.first_where(word => reading.count(other => other == word) == 1) is some(word) {
    return :used_once(word)
  }

  if words.size != vocabulary_size { :miscount(words.size) } else { none }
}
