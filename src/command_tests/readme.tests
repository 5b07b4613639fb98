// The scripts that README.md shows.
import server/scenarios { run_command }
import ../main { with_tool }

const readme: [u8] = embed "../../README.md"

// Returns what's between the fences of each block in this language.
fn blocks(language: Str) -> List<Text> {
  readme.utf8_lossy()
    .split_text("```")
    .filter_map(part => part.strip_prefix("{language}\n").map(block => "{block}"))
}

test "the README's first run prints what it shows" with scenarios {
  (_, some(rest)) = blocks("sh")[0].cut_text("<<'END'\n") else panic("it has a script")
  with_tool(() => {
    expect run_command("run shop -", input: rest.trim_suffix("END\n")).stdout == blocks("text")[0]
  })
}

test "each of the README's other scripts runs" with scenarios {
  scripts = blocks("text").filter(block => block.starts_with("session"))
  expect scripts.size == 3
  with_tool(() => {
    for text in scripts { expect run_command("run db -", input: text).exit_code == 0 }
  })
}
