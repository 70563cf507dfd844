// Gives the program the text of an equations file.
import ../build { System }
import ../source { Mistake }

pub fn system_of(text: Str) -> System { build.system(source.parse(text)) }

// Returns the reason that `attempt` gives for refusing the text, or else "accepted".
pub fn refusal<T>(attempt: fn(Str) -> T fails Mistake, text: Str) -> Text {
  _ = attempt(text) catch e { return e.text() }
  "accepted"
}
