// Every test of the whole command says what its files hold, and then runs the command on them.
import server/scenarios { CommandResult }
import /src/main { run_main }
import /src/sheets { rules_header }

// Each file is named after its field. One that a test leaves out has only a header.
pub data Files {
  rules: Text,
  done: Text = "site,task,date\n",
  closures: Text = "site,bars,first,last\n",
  sites: Text = "site\n",
  off: Text = "first,last\n",
}

pub fn Files.named(self) -> List<(Str, [u8])> {
  [("rules", @rules), ("done", @done), ("closures", @closures), ("sites", @sites), ("off", @off)]
}

// `others` are more files, each with its name. One that has a field's name takes its place.
pub fn Files.run(self, arguments: Str, others: [(Str, [u8])] = []) -> CommandResult {
  run_main(@named() + others, arguments)
}

pub fn rules_file(rows: Str) -> Text { "{rules_header}\n{rows}" }

pub fn refused(message: Str) -> CommandResult {
  CommandResult { exit_code: 2, stderr: "seasonal: {message}\n" }
}

pub fn refused_for_line_break(file: Str, line: Int) -> CommandResult {
  refused("{file}: a cell has a line break, on line {line} (look for a stray quote or ditto mark)")
}
