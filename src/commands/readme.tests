// Runs the examples in README.md.
import server/scenarios { run_command, write_file }
import ../main { with_tool }

const readme: [u8] = embed "../../README.md"
const examples = embed "../../examples/"

const indent = "    "
const prompt = "    $ tmp/main "

test "each command in README.md prints what's shown under it" with scenarios {
  lines = (readme.utf8() else panic("README.md is UTF-8")).lines()
  expect lines.count(line => line.starts_with("{indent}$")) == 6
  with_tool(() => {
    for (name, contents) in examples { write_file("examples/{name}", contents) }
    for index, line in lines {
      if not line.starts_with("{indent}$") { continue }
      arguments = line.strip_prefix(prompt) else panic("the example runs the built program")
      below = lines[index + 1..]
      end = below.find_where(next => not (next.is_empty() or next.starts_with(indent)))
        else below.size
      shown = below[..end].map(next => next.trim_prefix(indent)).join("\n")
      expect run_command(arguments).stdout == "{shown.trim_end()}\n"
    }
  })
}
