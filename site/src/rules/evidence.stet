// What the player's own findings say about a listed word. None of it tells them anything that they
// couldn't work out from the rules and the answers that they've paid for.
import ./division { divides }
import ./findings { Findings }
import ./notebook { Notebook }
import ./reading { is_always_split }
import ./spacing { Spacing }
import ./stone { Stone }

// A word gets the first of these that applies.
pub type Evidence =
  | on_shard
  | refused
  | ruled_out(by: Text)
  | several_words
  | compound
  | split
  | unused
  | used_once
  | accepted
  | unasked

pub fn Evidence.is_against(self) -> Bool { self is not (:on_shard | :accepted | :unasked) }

// The letters that rule a word out go after its note.
pub table note_for(evidence: Evidence) -> Str {
  :on_shard      => "found on a shard"
  :refused       => "he said no"
  :ruled_out(_)  => "ruled out by "
  :several_words => "more than one word"
  :compound      => "made of your other words"
  :split         => "split by your marks"
  :unused        => "crowded out by other words"
  :used_once     => "real words appear twice"
  :accepted      => "he said yes"
  :unasked       => "not asked"
}

// A notebook beside its stone. The spacing is slow to find, so it's found once for all the words.
pub type Survey { notes: Notebook, stone: Stone, pub readonly spacing: Spacing }
  claim @spacing == @notes.spacing(@stone)

pub fn Survey.new(notes: Notebook, stone: Stone) -> Survey {
  claim identical(result.notes, notes) and identical(result.stone, stone)

  Survey { notes, stone, spacing: notes.spacing(stone) }
}

pub fn Survey.evidence_on(self, word: Str) -> Evidence {
  // A note never puts words in his mouth, and never hides that he said no.
  claim (result == :on_shard) == any shard in @notes.shards { shard == word }
  claim if result == :accepted { @notes.has_asked(@stone, word) and @stone.can_divide(word) }
  claim if result == :unasked { not @notes.has_asked(@stone, word) }
  claim if result != :on_shard {
    (result == :refused) == (@notes.has_asked(@stone, word) and not @stone.can_divide(word))
  }

  // What the notebook has worked out comes next, and is never hidden by a lesser note.
  claim if result is not (:on_shard | :refused) {
    match Findings(@notes, @stone).ruling_out(word) {
      some(refused) => result == :ruled_out(refused)
      none => result is not :ruled_out(_)
        and (result == :several_words) == Findings(@notes, @stone).is_several_words(word)
    }
  }

  // A word that's laid nowhere is put down to the marks just when they leave it no place.
  claim if result is :split | :unused {
    @spacing.uses_of(word) == 0
      and (result == :split) == is_always_split(word, @spacing.marks_in_force, @stone.letters)
  }

  if @notes.shards.any(shard => shard == word) { return :on_shard }
  answer = @notes.recall(@stone, word)
  if answer == false { return :refused }
  findings = Findings(@notes, @stone)
  if findings.ruling_out(word) is some(refused) { return :ruled_out(refused) }

  // If a real word divided into others, the inscription would have a second division.
  if findings.is_several_words(word) { return :several_words }
  if divides(@notes.pencil.words().filter(other => other != word), word) { return :compound }
  match @spacing.uses_of(word) {
    0 if is_always_split(word, @spacing.marks_in_force, @stone.letters) => :split
    0 => :unused
    1 => :used_once
    else => if answer == true { :accepted } else { :unasked }
  }
}
