// The alphabet, as the strokes of a chisel. Each letter is drawn around its own middle.

pub table strokes(letter: u8) -> Literal {
  'a'  => "M-14 18 0-18 14 18M-9 7 8 3"
  'b'  => "M-9-18V18L11 8-6-2 8-10Z"
  'd'  => "M-11-18V18Q13 13 13 0T-11-18Z"
  'e'  => "M11-18H-9V18H11M-9-1H7"
  'g'  => "M11-14C-2-24-14-14-14 0S-3 24 12 14V3H3"
  'h'  => "M-11-18V18M11-18V18M-11 1 11-2"
  'i'  => "M0-18V18M-6-18H6M-6 18H6"
  'k'  => "M-9-18V18M11-18-8 0 12 18"
  'l'  => "M-8-18V18L12 16"
  'm'  => "M-15 18-12-18 0 8 12-18 15 18"
  'n'  => "M-11 18V-18L11 18V-18"
  'o'  => "M0-18C19-18 19 18 0 18S-19-18 0-18Z"
  'p'  => "M-8 18V-18L12-8-8 4"
  'r'  => "M-9 18V-18L10-9-7 1 12 18"
  's'  => "M9-18-10-7 10 6-9 18"
  't'  => "M-14-18H14M0-18V18"
  'u'  => "M-11-18V6C-11 22 11 22 11 6V-18"
  'v'  => "M-13-18 0 18 13-18"
  'z'  => "M-11-18H11L-11 18H12"
  else => ""
}

// Light falls from the upper left, so a groove has a shadow on that side and a bright lip on the
// other.
pub view Glyph(letter: u8) {
  <path class="lip" d={strokes(letter)}/>
  <path class="groove" d={strokes(letter)}/>
  <path class="paint" d={strokes(letter)}/>
}
