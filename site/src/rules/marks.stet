// A mark that's been rubbed out, or set aside, leaves no trace.
import ./evidence { Survey }
import ./notebook { Notebook }
import ./pencil { Pencil }
import ./stone { Stone }

// Only the claim below uses this.
fn toggled(notes: Notebook, at: Size) -> Notebook {
  var after = notes
  after.pencil.toggle_mark(at)
  after
}

// Rubbing a mark out gives the spacing of a notebook that never had it, whenever it was made.
pub proof fn a_mark_leaves_no_trace(stone: Stone, marked: Notebook, unmarked: Notebook, at: Size) {
  require marked.pencil.words() == unmarked.pencil.words() and marked.pencil.marks.has(at)
  require unmarked.pencil.marks == marked.pencil.marks.filter(mark => mark != at)
  claim if toggled(marked, at).spacing(stone) returns rubbed_out {
    if unmarked.spacing(stone) returns never_marked { rubbed_out == never_marked }
  }
}

// Marks that are set aside count for nothing: all is as it would be in a notebook that had none.
pub proof fn marks_set_aside_leave_no_trace(
  stone: Stone,
  marked: Notebook,
  unmarked: Notebook,
  word: Str,
) {
  require marked.spacing(stone).are_marks_set_aside
  require identical(unmarked, Notebook { ..marked, pencil: Pencil { ..marked.pencil, marks: [] } })
  claim marked.spacing(stone).pieces == unmarked.spacing(stone).pieces
  claim marked.stage(stone) == unmarked.stage(stone)
  claim Survey(marked, stone).evidence_on(word) == Survey(unmarked, stone).evidence_on(word)
}
