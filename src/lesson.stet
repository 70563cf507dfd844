// Decides what the handout says: its stages, each with a diagram, a caption and formulas.
import ./build { System }
import ./diagram { Diagram, Origin, Use }
import ./feasibility
import ./formula { Formula }
import ./meaning
import ./outcome { Outcome }
import ./reduce { Step }
import ./responses { Response }
import ./solution
import ./source
import ./symbols
import ./values

// Formulas that are all equal, as in T1 = G1*G2 = K/s.
pub type Identity = List<Formula>

pub data Stage {
  heading: Text,  // with the names of signals in backticks, like the caption
  caption: Text,
  diagram: Diagram,
  identities: List<Identity>,
  made: List<Origin> = [],    // the blocks that are new in this stage
  used_next: List<Use> = [],  // the terms whose blocks the next stage works on, if it's a step
}

// What follows the stages.
pub data Section {
  heading: Text,
  caption: Text,
  diagrams: List<Diagram>,
  identities: List<Identity>,
}

pub data Lesson { title: Text, symbols: symbols.Symbols, stages: List<Stage>, outcome: Outcome }

// Reports whether a diagram has the same relationship between its input, output and kept signals as
// the one that opens a part.
spec fn is_true_to(diagram: Diagram, response: Response) -> Bool {
  diagram.has_same_marks(response.start) and every p: [Int] {
    if reduce.is_regular(response.start, response.steps, p) {
      meaning.is_equivalent(response.start, diagram, p)
    }
  }
}

pub fn of(text: Str) -> Lesson {
  // Every stage has the output, and each signal on a `keep:` line.
  claim if succeeds and source.parse(text) returns written {
    every stage in result.stages {
      build.has_marks_of(stage.diagram, written, result.stages[0].diagram.inputs)
    }
  }

  // The first stage says what the file says.
  claim if succeeds and source.parse(text) returns written {
    result.stages.first() is some(first)
      and build.has_inputs_of(first.diagram, written)
      and build.has_written_signs(first.diagram, written)
      and build.has_written_sides(first.diagram, written)
      and build.has_labeled_gains(first.diagram.equations, result.symbols)
  }

  // Every later stage is true to the opening of its part. With one input, that's the first stage.
  // With several, `responses.of` claims that it's the first stage with the other inputs at zero.
  claim if succeeds
      and source.parse(text) returns written
      and build.system(written) returns built
      and responses.of(built) returns found {
    identical(result.stages[0].diagram, built.diagram) and every stage in result.stages[1..] {
      any response in found { is_true_to(stage.diagram, response) }
    }
  }

  // The output and each kept signal have a total, and with several inputs, their responses add up.
  claim if succeeds
      and source.parse(text) returns written
      and build.system(written) returns built
      and responses.of(built) returns found {
    outcome.are_totals(result.outcome.totals, built.diagram, found)
  }

  // If the file has values, each ratio has an answer, which is its formula with them put in.
  claim if succeeds and source.parse(text) returns written {
    result.outcome.has_values(written.given)
  }

  // No lesson is made without the check of its answer.
  claim if succeeds { solution.verified returned some(_) }

  // Nor is one made with values that haven't been checked, by themselves and in the equations.
  claim if succeeds { values.check_as_written returned _ }
  claim if succeeds and not result.outcome.given.is_empty() { feasibility.check returned _ }

  parsed = source.parse(text)
  system = build.system(parsed)
  whole = system.diagram
  values.check_as_written(parsed, whole.inputs)
  found = responses.of(system)
  stages = stages_of(system, found)
  prove every stage in stages[1..] {
    any response in found { is_true_to(stage.diagram, response) }
  } by {
    prove every at, response in found {
      if is_reached(stage.diagram, response) { is_true_to(stage.diagram, response) }
    } by {
      reached_is_true(stage.diagram, response, whole.inputs[at], whole)
    }
  }

  var ending = outcome.of(system, found)
  values.put_into(edit ending, parsed.given, system)
  title = parsed.title?.text else "Block diagram reduction"
  Lesson { title, symbols: system.symbols, stages, outcome: ending }
}

// Reports whether a diagram is the one that opens a part, or the one after some step of it.
spec fn is_reached(diagram: Diagram, response: Response) -> Bool {
  identical(diagram, response.start)
    or any step in response.steps { identical(diagram, step.diagram) }
}

proof fn reached_is_true(diagram: Diagram, response: Response, input: Str, whole: Diagram) {
  require is_reached(diagram, response), responses.is_response(response, input, whole)
  claim is_true_to(diagram, response)

  prove every p: [Int] {
    if reduce.is_regular(response.start, response.steps, p) {
      meaning.is_equivalent(response.start, diagram, p)
    }
  } by {
    reduce.start_is_equivalent(response.start, response.steps, p)
  }
}

fn stages_of(system: System, found: [Response]) -> List<Stage> {
  claim result.first() is some(first) and identical(first.diagram, system.diagram)
  claim every stage in result[1..] {
    any response in found { is_reached(stage.diagram, response) }
  }

  var stages: List<Stage> = [first_stage(system.diagram)], number = 0
  for response in found {
    if system.diagram.inputs.size > 1 { stages.push(opening(system.diagram, response.start)) }
    for group in grouped(response.steps) {
      number += 1
      last = stages.size - 1
      stage = stage_for(number, stages[last].diagram, group, system)
      stages[last].used_next = used_by(group, stages[last].diagram)
      stages.push(stage)
    }
  }

  stages
}

fn first_stage(whole: Diagram) -> Stage {
  claim identical(result.diagram, whole)

  subject = if whole.inputs.size == 1 { "The input is" } else { "The inputs are" }
  keeping = if whole.kept.is_empty() { "" } else { " Every step keeps {listed(whole.kept)}." }
  Stage {
    heading: "The equations",
    caption: "{subject} {listed(whole.inputs)}, and the output is `{whole.output}`.{keeping}",
    diagram: whole,
    identities: equations_of(whole),
  }
}

// The first stage of one input's part.
fn opening(whole: Diagram, start: Diagram) -> Stage {
  claim identical(result.diagram, start)

  zeros = whole.equations.keys().filter(it => start.equations.get(it) is none | some([]))
  note = if zeros.is_empty() { "" } else { " That makes {listed(zeros)} zero." }
  Stage {
    heading: "Response to {listed(start.inputs)}",
    caption: "Every other input is set to zero.{note}",
    diagram: start,
    identities: equations_of(start),
  }
}

fn equations_of(diagram: Diagram) -> List<Identity> {
  diagram.equations.map((signal, _) => equation_of(diagram, signal))
}

fn equation_of(diagram: Diagram, signal: Str) -> Identity {
  [:name(signal), diagram.formula_for(signal)]
}

// A rename leaves the picture as it was, so it shares a stage with the step beside it.
fn grouped(steps: [Step]) -> List<List<Step>> {
  claim every group in result {
    every step in group {
      any taken in steps { identical(step, taken) }
    }
  }

  var groups = List<List<Step>>()
  for step in steps {
    if edit groups.last() is some(group) and (is_rename(step) or group.all(is_rename)) {
      group.push(step)
    } else {
      groups.push([step])
    }
  }

  groups
}

fn is_rename(step: Step) -> Bool { step.move is :rename(_) }

// Returns the terms of `before` whose blocks a group of steps works on.
fn used_by(group: [Step], before: Diagram) -> List<Use> {
  at = group.find_where(it => not is_rename(it)) else return []
  if at == 0 {
    return group[0].move.terms(before).filter(it => before.term(it).block is not none)
  }

  // Only a part's first group can start with renames. No block has been copied by then, so each
  // origin is in one place.
  renamed = group[at - 1].diagram
  origins = group[at].move.terms(renamed).filter_map(it => renamed.term(it).block?.origin)
  before.all_uses().values().flat_map(listed => {
    listed.filter(it => before.term(it).block is some(block) and origins.has(block.origin))
  })
}

fn stage_for(number: Int, before: Diagram, group: [Step], system: System) -> Stage {
  claim group.last() is some(step) and identical(result.diagram, step.diagram)

  main = group[group.find_where(it => not is_rename(it)) else 0]
  after = group[group.size - 1].diagram
  (heading, explanation) = describe(main, after)
  renamed = group.filter_map(it => {
    if it.move is :rename(signal) and before.equations.has(signal) { copy signal } else { none }
  })

  renaming = match renamed {
    [] => ""
    [signal] => " The name `{signal}` only labels a wire, so it is left out."
    else => " The names {listed(renamed)} only label wires, so they are left out."
  }

  var identities = List<Identity>()
  for definition in main.definitions {
    var identity: Identity = [definition.block.label, definition.rule]
    identity.push_unique(system.symbols.formula_of(definition.block.gain))
    identities.push(identity)
  }

  for signal, terms in after.equations {
    if before.equations.get(signal) != terms { identities.push(equation_of(after, signal)) }
  }

  if identities.is_empty() { identities.push(equation_of(after, after.output)) }

  Stage {
    heading: "Step {number}: {heading}",
    caption: "{explanation}{renaming}".trim(),
    diagram: after,
    identities,
    made: main.definitions.map(it => it.block.origin),
  }
}

// Returns a heading and an explanation.
fn describe(step: Step, after: Diagram) -> (Text, Text) {
  match step.move {
    :rename(_) => ("Tidy the labels", "")
    :drop(signal) =>
      ("Drop an unused branch", "Nothing reads `{signal}`, so it has no effect on the output.")
    :series(signal) if step.definitions.is_empty() => (
      "Remove a signal in series",
      "Only a sign comes between `{signal}` and its neighbor, so the signs multiply.",
    )
    :series(signal) =>
      ("Combine blocks in series", "The blocks on each side of `{signal}` multiply.")
    :parallel(signal, first, _) => {
      from = step.diagram.equations[signal][first].from
      (
        "Combine blocks in parallel",
        "The two paths from `{from}` to `{signal}` add, each with its sign.",
      )
    }
    :feedback(sum, end, _) => {
      rest = reduce.rest_of(sum)
      note = if after.equations.has(rest) {
        " What is left of `{sum}` is called `{rest}`."
      } else {
        ""
      }

      (
        "Close a feedback loop",
        "The loop from `{end}` back to `{sum}` becomes its forward gain over one minus its loop gain.{note}",
      )
    }
    :self_loop(signal, _) => (
      "Close a feedback loop",
      "A loop leads from `{signal}` back to itself, so each other path into `{signal}` is divided by one minus the loop gain.",
    )
    :eliminate(signal) => (
      "Eliminate an inner signal",
      "No series, parallel or loop pattern fits, so the equation for `{signal}` takes its place wherever it is read.",
    )
    :bypass(signal, readers) => (
      "Move a branch point",
      "No pattern fits, and `{signal}` cannot be eliminated. It stays, but its equation takes its place in {listed(readers)}.",
    )
  }
}

// Returns the sections that close the handout, for both the text and the SVG.
pub fn Lesson.closing(self) -> List<Section> {
  var sections: List<Section> = [@result_section()]
  if not @outcome.given.is_empty() { sections.push(@values_section()) }
  sections
}

pub fn Lesson.result_section(self) -> Section {
  has_several_inputs = @stages[0].diagram.inputs.size > 1
  others = @outcome.totals[1..].map(it => it.output)
  caption = if has_several_inputs {
    "Each formula is for one input alone. When the inputs act together, their responses add."
  } else if others.is_empty() {
    "The whole diagram is one block."
  } else {
    "No loops remain. The diagram stops short of one block, to keep {listed(others)}."
  }

  // With one input, the last stage already shows the result.
  diagrams: List<Diagram> = if has_several_inputs { @outcome.totals } else { [] }
  var identities = List<Identity>()
  for ratio in @outcome.ratios { identities.push([ratio.name, ratio.formula]) }
  Section { heading: "Result", caption, diagrams, identities }
}

pub fn Lesson.values_section(self) -> Section {
  var identities = List<Identity>()
  for given in @outcome.given { identities.push([:name(given.name), given.formula]) }
  for ratio in @outcome.ratios {
    if ratio.with_values is some(answer) { identities.push([ratio.name, answer.formula()]) }
  }

  Section {
    heading: "With the values",
    caption: "The Result, with these values put in.",
    diagrams: [],
    identities,
  }
}

fn listed(names: [Text]) -> Text {
  marked = names.map(it => "`{it}`")
  if marked.size < 2 { return marked.join("") }
  "{marked[..marked.size - 1].join(", ")} and {marked[marked.size - 1]}"
}

pub fn plain(identity: Identity) -> Text { identity.map(it => it.plain()).join(" = ") }

// The whole lesson without its pictures.
pub fn Lesson.plain(self) -> Text {
  var text = "{@title}\n"
  for stage in @stages {
    text.add(paragraph(stage.heading, stage.caption, stage.identities))
  }

  for section in @closing() {
    text.add(paragraph(section.heading, section.caption, section.identities))
  }

  text
}

fn paragraph(heading: Str, caption: Str, identities: [Identity]) -> Text {
  "\n{heading}\n{caption}\n{identities.map(it => "  {plain(it)}\n").join("")}"
}
