// These tests run the real main on a simulated machine.
import server/scenarios { CommandResult, check_all_or_nothing, read_file, run_command, write_file }

const servo = """
  title: A servo
  error equals target minus measurement
  output equals motor times error
  measurement equals sensor times output
  """

const servo_steps = """
  A servo

  The equations
  The input is `target`, and the output is `output`.
    error = target - measurement
    output = motor*error
    measurement = sensor*output

  Step 1: Close a feedback loop
  The loop from `output` back to `error` becomes its forward gain over one minus its loop gain. The name `measurement` only labels a wire, so it is left out.
    T1 = motor/(1 + motor*sensor)
    output = T1*target

  Result
  The whole diagram is one block.
    output/target = motor/(1 + motor*sensor)

  """

fn with_tool(scene: fn()) {
  scenarios.run(main, autostart: false, files: [("servo", servo), ("old", "an old handout")], scene)
}

fn refusal(exit_code: u8, message: Str) -> CommandResult {
  CommandResult { exit_code, stderr: "blockdiagram: {message}\n" }
}

test "the spec's example, from a file or from standard input" with scenarios {
  with_tool(() => {
    expect run_command("servo --text") == CommandResult { stdout: servo_steps }
    expect run_command("--text", input: servo) == CommandResult { stdout: servo_steps }
    expect run_command("servo -o old") == CommandResult {}
    picture = run_command("servo").stdout
    expect picture.starts_with("<svg ") and read_file("old") == picture
  })
}

test "a refusal gives its reason, and writes nothing" with scenarios {
  with_tool(() => {
    write_file("latin", [0xe9])
    expect run_command("-o old", input: "y =")
      == refusal(1, "line 1: column 4: expected a name, a number or (")
    expect run_command("-o old", input: "output = r + output") == refusal(
      1,
      "the loop through output has a gain of exactly 1, so closing it would divide by zero",
    )
    expect run_command("latin -o old") == refusal(1, "the equations aren't UTF-8")
    expect run_command("x -o old") == refusal(2, "\"x\": no such file or folder")
    expect run_command("old -o old") == refusal(2, "the handout would overwrite the equations")
    expect run_command("servo -o missing/out").exit_code == 3
    expect read_file("old") == "an old handout"
  })
}

test "whatever fails, the handout is the old one or the new one" with scenarios {
  with_tool(() => check_all_or_nothing("servo -o old"))
}
