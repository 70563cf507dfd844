// Checks the instructor's values, and puts them into the Result.
//
// A file can have several faults, and the first that's found gives the refusal its message. So the
// order of these checks is part of the program's behavior:
// 1. Each name may have a value.
// 2. Each value is sound by itself.
// 3. No formula of the Result divides by zero.
// 4. No coefficient that's written in the equations does.
// 5. The equations still have a single solution.
// The first two come before the reduction, which can be slow and has a refusal of its own.
import ./build { System }
import ./feasibility
import ./outcome { Outcome, Ratio }
import ./source { Given, Mistake, Source }
import ./substitution { values_in }
import ./symbols { Symbols }

// Makes checks 1 and 2.
pub fn check_as_written(source: Source, inputs: [Text]) {
  if source.given.is_empty() { return }

  signals = Set.of(source.equations.map(it => it.signal) + inputs)
  named = checked_names(source, signals)
  for given in source.given { check_value(given, signals, named) }
}

// Makes checks 3 to 5. The last two are both in `feasibility.check`.
pub fn put_into(edit ending: Outcome, all: [Given], system: System) {
  proved require ending.has_values([])
  claim if succeeds {
    ending.has_values(all) and identical(ending.totals, old ending.totals)
  }

  claim if succeeds and not all.is_empty() { feasibility.check returned _ }

  if all.is_empty() { return }

  ending.given = all
  replacements = substitution.replacements_of(all)
  for edit ratio in ending.ratios {
    ratio.with_values =
      substitution.answer(ratio.formula, replacements) else fail division_by_zero(ratio, all)
  }

  feasibility.check(system, all)
}

// Returns the names that have values.
fn checked_names(source: Source, signals: Set<Text>) -> Set<Text> {
  in_equations = Set.of(source.equations.flat_map(it => it.formula.names()))
  var named = Set<Text>()
  for given in source.given {
    (name, line) = (given.name, given.line)
    if named.has(name) {
      fail Mistake { line, message: "{name} is given a value twice" }
    }

    if signals.has(name) {
      fail Mistake { line, message: "{name} can't be given a value, since it's a signal" }
    }

    if not in_equations.has(name) {
      fail Mistake { line, message: "{name} is given a value, but it's in no equation" }
    }

    named.add(name)
  }

  named
}

fn check_value(given: Given, signals: Set<Text>, named: Set<Text>) {
  (place, line) = ("the value of {given.name}", given.line)
  inside = given.formula.names()
  for name in inside {
    if signals.has(name) {
      fail Mistake { line, message: "{name} can't be in {place}, since it's a signal" }
    }

    if named.has(name) {
      fail Mistake { line, message: "{name} can't be in {place}, since it's given a value itself" }
    }
  }

  if Symbols.new(inside).value_of(given.formula) is none {
    fail Mistake { line, message: "{place}, `{given.formula.plain()}`, divides by zero" }
  }
}

fn division_by_zero(ratio: Ratio, all: [Given]) -> Mistake {
  message = "{ratio.name.plain()} divides by zero with {values_in(ratio.formula.names(), all)}"
  Mistake { line: none, message }
}
