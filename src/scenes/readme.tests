// Runs the commands in README.md, and compares their output with what it shows.
import server/scenarios { run_command, write_file }
import ../main { with_machine }

const readme: [u8] = embed "../../README.md"
const example = embed "../../example/"

test "README.md's example runs as shown" with scenarios {
  with_machine(() => {
    for (name, contents) in example { write_file(name, contents) }
    commands = readme.utf8_lossy()
      .lines()
      .filter_map(line => line.strip_prefix("    tmp/pipewall ").map(rest => "{rest}"))
      .map(command => command.replace("tmp/", "").replace("example/", ""))
    expect commands.size == 12
    for command in commands {
      outcome = run_command(command)
      expect outcome.stderr == ""
      shown = outcome.stdout.lines().map(line => if line == "" { "" } else { "    {line}" })
      if command.contains("winter.csv") {
        expect readme.contains("prints this:\n\n{shown.join("\n")}\n\nWithout")
      } else if command.contains("trips.csv") or command.contains("feb.csv") {
        expect readme.contains("{command.cut_text(".csv").1 else ""}\n\n{shown.join("\n")}\n\n")
      } else if command.starts_with("retire") or command.starts_with("resume") {
        expect readme.contains("{command.cut_text(".json").1 else ""}\n\n{shown.join("\n")}\n\n")
      }
    }
  })
}
