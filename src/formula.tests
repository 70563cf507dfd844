import ./testing/reading
import ./testing/recipes { Recipe }
import ./testing/systems { value_of }

test "plain text says what its formula says, with every bracket" (recipe: Recipe) {
  written = recipe.formula()
  read_back = reading.plain_identity(written.plain())
  expect read_back.map(it => value_of(it, Map())) == [value_of(written, Map())]
  expect read_back[0].names() == written.names()
}
