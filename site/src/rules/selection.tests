import ../fixtures { about, spliced }

fn letters_of(selection: Selection) -> Text? { selection.question().map(it => it.on("abcdefgh")) }

test "two taps make a stretch, in either order, and a third starts again" {
  var selection = Selection()
  selection.tap(4)
  selection.tap(2)
  expect letters_of(selection) == "cde"
  selection.tap(7)
  expect letters_of(selection) == "h"
  selection.tap(7)
  expect letters_of(selection) is none
}

test "half a splice isn't a question, and undoing a splice keeps its first half" {
  var selection = Selection()
  selection.sweep(5, 6)
  selection.toggle_splice()
  expect letters_of(selection) is none
  selection.sweep(0, 1)
  expect letters_of(selection) == "fgab"
  selection.toggle_splice()
  expect letters_of(selection) == "fg"
}

test "a splice that has been asked about doesn't cling to the next stretch" {
  var selection = Selection.showing(spliced(about(5, 6), about(0, 1)))
  expect letters_of(selection) == "fgab"
  selection.tap(3)
  expect letters_of(selection) == "d"
}
