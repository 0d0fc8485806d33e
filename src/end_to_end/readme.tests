// The example in README.md.
import server/scenarios
import ../main { day_file, launch, on_day, press, quit, sample }

with scenarios

const readme: Str = embed "../../README.md"

test "the example shows the sample's real screen, slip and message" {
  [_, panel, _, slip, _, message, _] = readme.replace("```text\n", "```").split_text("```").list()
    else panic("the example has three blocks")
  on_day(sample, () => {
    program = launch(panel)
    press(program, "\r\r", "13 of 15 waiting")
    quit(program)
    expect day_file("slips.txt").starts_with("{slip}\n")
      and day_file("messages.txt") == "{message}\n"
  })
}
