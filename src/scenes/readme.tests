// The samples in README.md run as they're shown.
import server/scenarios { run_command }
import ../main { with_tool }

const readme: [u8] = embed "../../README.md"
const estate: [u8] = embed "../../demo/estate.txt"

// Returns whether README.md has just that text as a sample, between two paragraphs.
fn is_sample(text: Str) -> Bool {
  lines = text.lines().map(line => if line.is_empty() { "" } else { "    {line}" })
  (_, some(below)) = readme.utf8_lossy().cut_text("\n\n{lines.join("\n")}\n\n") else return false
  not below.starts_with(" ")
}

test "README.md shows its ledger, and all that each command prints" with scenarios {
  expect is_sample(estate.utf8_lossy())

  (options, exit_code) = each(("", 1), (" --owner Ben --on 1994-02-10", 0))
  with_tool(() => {
    ran = run_command("-{options}", estate.utf8_lossy())
    expect ran.exit_code == exit_code and ran.stderr == ""
    expect is_sample("$ out/wellshare demo/estate.txt{options}\n{ran.stdout}")
  })
}
