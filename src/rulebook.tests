import ./families { identity }
import ./helpers { family_of, serve }

const stories_and_sections: List<Rule> = [
  serve([(1, 1), (5, 5)]),
  serve([(2, 2), (0, 9)]),
  serve([(1, 1), (6, 6)]),
  serve([(1, 1)]),
  serve([(1, 1), (0, 9)]),
  serve([(0, 9), (0, 9)]),
]

test "a family is tried only against the rules that could have its literals, in their order" {
  book = Rulebook(stories_and_sections)
  expect book.candidates(family_of([(1, 1), (6, 6)]), identity(2)) == [2, 4, 5]
  expect book.candidates(family_of([(0, 9)]), [:fixed(1), :slot(0)]) == [0, 2, 4, 5]
  expect book.candidates(family_of([(3, 3)]), [:slot(0), :slot(0)]) == [5]
  expect book.candidates(family_of([(0, 9), (0, 9)]), identity(2)) == [0, 1, 2, 4, 5]
  expect book.candidates(family_of([(0, 9), (0, 9), (0, 9)]), identity(3)).is_empty()
}

test "of many rules, those whose literals a slot lacks aren't tried" {
  book = Rulebook(List.filled_by(1000, at => serve([(0, 9), (2 * at, 2 * at)])))
  expect book.candidates(family_of([(0, 9), (5, 10)]), identity(2)) == [3, 4, 5]
  expect book.candidates(family_of([(1999, 3000)]), [:fixed(0), :slot(0)]).is_empty()
}
