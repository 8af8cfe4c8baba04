// Runs every file under cases/ through the real main. To add a case, add a file to the folder for
// its subject. It says what it shows, and then has the rules, the command and all that's printed:
//
//     A sentence about the case.
//
//     --- rules.txt
//     chart $0 to $6,000
//     …
//     --- cliffs rules.txt --report
//     What a family keeps after childcare
//     …
//
// A refusal has its exit code and its message after the command:
//
//     --- exit 1
//     cliffs: rules.txt, line 9: …
import server/scenarios { CommandResult, read_file, run_command }
import ./main

const case_files: [(Str, Str)] = embed "cases/"

data Case { rules: Str, arguments: Str, outcome: CommandResult }

fn case_named(name: Str) -> Case {
  (_, text) = case_files.first_where(((path, _)) => path == name) else panic("it's a case's name")
  (_, some(body)) = text.cut_text("\n--- rules.txt\n") else panic("a case has rules")
  (rules, some(run)) = body.cut_text("--- cliffs ") else panic("a case has a command")
  (arguments, some(printed)) = run.cut('\n') else panic("a command ends its line")
  Case { rules, arguments, outcome: outcome_of(printed) }
}

fn outcome_of(printed: Str) -> CommandResult {
  refusal = printed.strip_prefix("--- exit ") else return CommandResult { stdout: printed }
  (code, some(stderr)) = refusal.cut('\n') else panic("a refusal has a message")
  CommandResult { exit_code: code.to_int() else panic("an exit code is a number"), stderr }
}

fn file_names() -> List<Text> { scenarios.main_host().edit_disk(disk => disk.files.keys()) }

test "each case prints just what its file says, and saves nothing" with scenarios {
  case = case_named(each(case_files.map(((name, _)) => name)))
  scenarios.run(main.main, autostart: false, files: [("rules.txt", case.rules.bytes)], () => {
    expect run_command(case.arguments) == case.outcome
    expect file_names() == ["rules.txt"] and read_file("rules.txt") == case.rules
  })
}
