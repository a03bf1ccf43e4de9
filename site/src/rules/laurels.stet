// Any stone that's read earns one laurel, and reading it in fewer questions earns more.

pub data Allowance { for_three: Int, for_two: Int }

pub fn Allowance.new(vocabulary_size: Int) -> Allowance {
  Allowance { for_three: vocabulary_size + 1, for_two: vocabulary_size * 5 / 2 }
}

pub fn Allowance.laurels(self, questions: Int) -> Int {
  claim 1 <= result <= 3

  // The page quotes both limits, as "up to" so many questions.
  claim (result == 3) == (questions <= @for_three)
  claim (result == 1) == (questions > @for_three and questions > @for_two)

  if questions <= @for_three { 3 } else if questions <= @for_two { 2 } else { 1 }
}

pub proof fn asking_less_never_earns_less(allowance: Allowance, fewer: Int, more: Int) {
  require fewer <= more
  claim allowance.laurels(fewer) >= allowance.laurels(more)
}

expect [0, 5, 6, 10, 11].map(questions => Allowance(4).laurels(questions)) == [3, 3, 2, 2, 1]
expect [8, 9, 17, 18].map(questions => Allowance(7).laurels(questions)) == [3, 2, 2, 1]
