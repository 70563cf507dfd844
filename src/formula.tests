import ./testing/model { value_of }
import ./testing/reading
import ./testing/recipes { Recipe }

test "plain text says what its formula says, with every bracket" (recipe: Recipe) {
  written = recipe.formula()
  read_back = reading.plain_identity(written.plain())
  expect read_back.map(it => value_of(it, Map())) == [value_of(written, Map())]
  expect read_back[0].names() == written.names()
}
