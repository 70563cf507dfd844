import big { Integer }

test "a long number has the residue of its digits" {
  digits = "123456789".repeat(5)
  expect residue_of(:number(digits))
    == Integer.parse_decimal(digits).map(it => residues.of_integer(it))
}
