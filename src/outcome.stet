// Gathers the Result: what the output and each kept signal come to, for each input.
import ./build { System }
import ./diagram { Diagram }
import ./formula { Formula }
import ./meaning
import ./responses { Response }
import ./source { Given }
import ./substitution { Answer }

// One signal's response to one input.
pub data Ratio {
  name: Formula,  // such as y/r
  formula: Formula,
  with_values: Answer? = none,
}

pub data Outcome {
  totals: List<Diagram>,    // the output, and then each kept signal, as the sum of its responses
  ratios: List<Ratio>,      // what each of their blocks equals
  given: List<Given> = [],  // the values that have been put into the ratios
}

// Reports whether the output and each kept signal have a total, and with several inputs, their
// responses add up.
pub spec fn are_totals(totals: [Diagram], whole: Diagram, found: [Response]) -> Bool {
  (every signal in [whole.output] + whole.kept {
    any total in totals { total.output == signal }
  }) and every total in totals { responses.is_total(total, whole, found) }
}

// Reports whether it has just these values, and if there are any, each ratio has its formula with
// them put in.
pub spec fn Outcome.has_values(self, all: [Given]) -> Bool {
  @given == all and every ratio in @ratios {
    if ratio.with_values is some(answer) {
      not all.is_empty() and answer.is_for(ratio.formula, all)
    } else {
      all.is_empty()
    }
  }
}

pub fn of(system: System, found: [Response]) -> Outcome {
  proved require responses.are_responses(found, system.diagram),
    meaning.are_distinct(system.diagram.inputs)
  claim are_totals(result.totals, system.diagram, found) and result.has_values([])

  whole = system.diagram
  signals = [whole.output] + whole.kept.filter(it => it != whole.output)
  totals = signals.map(signal => responses.total(signal, whole, found))
  ratios = totals.flat_map(total => total.equations[total.output].map(term => {
    Ratio { name: term.label(), formula: system.symbols.formula_of(term.gain()) }
  }))

  Outcome { totals, ratios }
}
