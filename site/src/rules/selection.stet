// What the player has in hand: the letters that they've picked out for a question, or the pencil.
import ./question { Question, Stretch }

// How far a splice has got, and so where its second half may still come from. Letters from anywhere
// else start afresh, so that the next question isn't a splice by accident.
table Progress | takes_from_stone: Bool | takes_from_notebook: Bool {
  // Splice has been pressed, and he hasn't been asked since.
  making       | true                   | true
  // Meanwhile the player has clicked an old splice, which has taken its place.
  swapped      | false                  | true
  finished     | false                  | false
}

data Splice { first_half: Stretch, progress: Progress }

pub type Selection {
  splice: Splice? = none,

  // In a splice, this is the second half.
  pub readonly stretch: Stretch? = none,

  // One tap has begun the stretch, and a second will end it.
  pub readonly is_open: Bool = false,
  pub readonly is_penciling: Bool = false,
}
  claim if @is_open { @stretch is not none }
  claim if @is_penciling { @splice is none and @stretch is none }

pub fn Selection.new() -> Selection { Selection {} }

// Just this question's letters, with nothing more to be joined to them.
pub fn Selection.showing(question: Question) -> Selection {
  second = question.second else return Selection { stretch: question.first }
  Selection.spliced(question.first, second, :finished)
}

fn Selection.spliced(first_half: Stretch, second: Stretch?, progress: Progress) -> Selection {
  Selection { splice: Splice { first_half, progress }, stretch: second }
}

// The first half of a splice.
pub fn Selection.held(self) -> Stretch? { @splice?.first_half }

pub fn Selection.toggle_pencil(edit self) { self = Selection { is_penciling: not @is_penciling } }

pub fn Selection.sweep(edit self, start: Size, end: Size) {
  splice = if @splice is some(splice) and splice.progress.takes_from_stone { @splice } else { none }
  self = Selection { splice, stretch: Stretch.between(start, end) }
}

pub fn Selection.tap(edit self, at: Size) {
  if @is_open and @stretch is some(begun) {
    @stretch = if begun.from == at { none } else { Stretch.between(begun.from, at) }
    @is_open = false
  } else {
    @sweep(at, at)
    @is_open = true
  }
}

// Takes a word or an answer from the notebook.
pub fn Selection.choose(edit self, question: Question) {
  self = match (@splice, question.second) {
    (some(splice), none) if splice.progress.takes_from_notebook =>
      Selection.spliced(splice.first_half, question.first, :making)
    (some(splice), some(second)) if splice.progress.takes_from_notebook =>
      Selection.spliced(question.first, second, :swapped)
    else => Selection.showing(question)
  }
}

// Moves the end of the stretch that's at `cursor`. If neither is, a new stretch begins there.
pub fn Selection.extend(edit self, cursor: Size, to: Size) {
  anchor: Size = match @stretch {
    some(stretch) if stretch.from == cursor => stretch.to - 1
    some(stretch) if stretch.to == cursor + 1 => stretch.from
    else => cursor
  }

  @sweep(anchor, to)
}

// Holds the stretch for splicing, or goes back to the one that was held.
pub fn Selection.toggle_splice(edit self) {
  self = if @splice is none and @stretch is some(first_half) {
    Selection.spliced(first_half, none, :making)
  } else {
    Selection { stretch: @held() }
  }
}

pub fn Selection.question(self) -> Question? {
  last = try @stretch
  if @held() is some(first) { Question { first, second: last } } else { Question { first: last } }
}
