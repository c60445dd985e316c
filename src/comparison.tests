import ./cores { read_cores }
import ./language { read_history }

const beds = "deposit a to 0\ndeposit b 10 thick\ndeposit c 10 thick\n"

fn found_in(log: Str) -> List<Text> {
  core = read_cores("core A at 0 0 21\n{log}")[0]
  disagreements(read_history(beds).events, core).map(found => {
    "{found.from} {found.to} {found.drilled else empty}/{found.predicted else empty}"
  })
}

expect found_in("0 1 empty\n1 11 c\n11 21 b\n21 30 a").is_empty()
expect found_in("1 11.01 c\n11.01 21 b") == ["11.00 11.01 c/b"]

test "a logged interval is split wherever the prediction changes" {
  expect found_in("0 25 c") == ["0.00 1.00 c/empty", "11.00 21.00 c/b", "21.00 25.00 c/a"]
}

test "a cavity is compared, and lost core isn't" {
  expect found_in("2 3 empty\n25 26 a") == ["2.00 3.00 empty/c"]
}
