// What the tests of the whole command share: running it, and reading its report.
import ../main { run_main }

// Returns all that a run prints, which has to succeed.
pub fn printed(arguments: Str) -> Text {
  result = run_main(arguments)
  expect result.exit_code == 0 and result.stderr == ""
  result.stdout
}

// The same, for 4 servers with 100 players.
pub fn small_run(arguments: Str) -> Text { printed("--servers 4 --players 100 {arguments}") }

// Returns the one line that a bad option gets. A trace would show if the run had begun.
pub fn refusal(arguments: Str) -> Text {
  result = run_main(arguments)
  expect result.exit_code == 2 and result.stdout == "" and result.stderr.lines().size == 1
  expect run_main("{arguments} --trace") == result
  result.stderr
}

// Reads a count from the report, such as the 26 in "26 sent".
pub fn number_before(text: Str, noun: Str) -> Int {
  word = text.cut_text(" {noun}").0.cut_last(' ').1 else panic("a word comes before it")
  word.replace(",", "").to_int() else panic("that word is a number")
}

// Reads a list from the report, such as that in "Covers servers 0-2, 5: ". It's empty if the label
// isn't there.
pub fn servers_after(text: Str, label: Str) -> List<Int> {
  rest = text.cut_text("{label} server").1 else return []
  var ids = List<Int>()
  for run in rest.cut('\n').0.cut(':').0.trim_prefix("s").split(',') {
    ends = run.trim().split('-').map(end => end.to_int() else panic("a server is a number"))
    for id in ends[0]..=ends[ends.size - 1] { ids.push(id) }
  }

  ids
}

// The lines that say what this server's answer covers. They're empty if it gives no answer.
pub fn heading_of(text: Str, id: Int) -> Text {
  text.split_text("\n\n").first_where(part => servers_after(part, "Answer from").has(id)) else ""
}
