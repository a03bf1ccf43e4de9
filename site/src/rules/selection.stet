// The letters that the player has picked out for a question.
import ./question { Question, Stretch }

// One tap leaves a stretch open, for a second tap to end. Once a splice has been asked about it's
// spent, so that the next question isn't a splice by accident. An old splice that's chosen in the
// middle of a new one is recalled: the stone starts afresh from it too, but the notebook can still
// replace its second half. While the pencil is in hand, nothing is selected.
type Phase = open | closed | spent | recalled | penciling

pub type Selection {
  // The first half of a splice.
  pub readonly held: Stretch? = none,
  pub readonly stretch: Stretch? = none,
  phase: Phase = :closed,
}

pub fn Selection.new() -> Selection { Selection {} }

pub fn Selection.asked(question: Question) -> Selection {
  match question.second {
    some(second) => Selection { held: question.first, stretch: second, phase: :spent }
    none => Selection { stretch: question.first, phase: :spent }
  }
}

pub fn Selection.is_open(self) -> Bool { @phase == :open }

pub fn Selection.is_penciling(self) -> Bool { @phase == :penciling }

pub fn Selection.toggle_pencil(edit self) {
  self = Selection { phase: if @is_penciling() { :closed } else { :penciling } }
}

pub fn Selection.sweep(edit self, start: Size, end: Size) {
  if @phase is :spent | :recalled { @held = none }
  @stretch = Stretch.between(start, end)
  @phase = :closed
}

pub fn Selection.tap(edit self, at: Size) {
  if @phase == :open and @stretch is some(begun) {
    @stretch = if begun.from == at { none } else { Stretch.between(begun.from, at) }
    @phase = :closed
  } else {
    @sweep(at, at)
    @phase = :open
  }
}

// Takes a word or an answer from the notebook. From Splice until he's asked, one stretch becomes
// the second half.
pub fn Selection.choose(edit self, question: Question) {
  if @held is none or @phase == :spent {
    self = Selection.asked(question)
  } else if question.second is none {
    self = Selection { held: @held, stretch: question.first }
  } else {
    self = Selection { ..Selection.asked(question), phase: :recalled }
  }
}

// Moves the end of the stretch that's at `cursor`. If neither is, a new stretch begins there.
pub fn Selection.extend(edit self, cursor: Size, to: Size) {
  anchor: Size = match @stretch {
    some(stretch) if stretch.from == cursor => stretch.to - 1
    some(stretch) if stretch.to == cursor + 1 => stretch.from
    else => cursor
  }

  @sweep(anchor, to)
}

// Holds the stretch for splicing, or goes back to the one that was held.
pub fn Selection.toggle_splice(edit self) {
  self = if @held is none { Selection { held: @stretch } } else { Selection { stretch: @held } }
}

pub fn Selection.question(self) -> Question? {
  last = try @stretch
  if @held is some(first) { Question { first, second: last } } else { Question { first: last } }
}
