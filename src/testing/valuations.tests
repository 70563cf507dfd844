// Generates values for the symbols of a system.
import ./disturbances { Disturbed }

// `opposite`, `zero` and `lead` make it likely that something cancels or divides by zero.
pub table Value | text: Str {
  zero          | "0"
  unit          | "1"
  opposite      | "-1"
  decimal       | "0.25"
  new_symbol    | "b"
  difference    | "b - J"
  lag           | "10/(s + 1)"
  lead          | "s + 2"
  controller    | "b + 3/s"
  resonance     | "J^2/(s^2 + 0.5*s + J^2)"
}

// Gives a value to one of the symbols that the system has.
pub data Choice { symbol: u8, value: Value }
pub data Valued { disturbed: Disturbed, first: Choice, others: [Choice?; 3] }

// Returns each name and its value, in the order that they're written.
pub fn Valued.values(self) -> Map<Text, Text> {
  var names = List<Text>(), values = Map<Text, Text>()
  for at, edge in @disturbed.edges() {
    match edge.gain {
      :own_symbol => names.push("A{at}")
      :common_symbol | :cube => names.push_unique("G")
      :lag => names.push_unique("K")
      :word => names.push_unique("motor")
      :controller => names.push_unique("K_p")
      :wire | :half | :integrator | :negative | :double_lag => {}
    }
  }

  if names.is_empty() { return values }
  for choice in [@first] + @others.filter_map(it => it) {
    values[names[choice.symbol % names.size]] = choice.value.text
  }

  values
}

pub fn Valued.file(self) -> Text { with_values(@disturbed.file(), @values()) }

pub fn with_values(equations: Str, values: Map<Text, Text>) -> Text {
  values.map((name, value) => "values: {name} = {value}\n").join("") + equations
}
