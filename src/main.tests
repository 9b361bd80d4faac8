// Runs the real main, and the real Python, on a simulated machine. The tests here are of the
// command line, and end_to_end/ has a file of such tests for each of the program's rules.
import server/scenarios { CommandResult, run_command, start_command, write_file }

// Toro and Luna are half siblings by Viejo, and Cria is their calf.
pub const records = """
  id,sex,sire,dam
  Viejo,M,,
  Mora,F,,
  Negra,F,,
  Toro,M,Viejo,Mora
  Luna,F,Viejo,Negra
  Cria,F,Toro,Luna
  Pampa,M,,
  """

// The contents of herd.csv, groups.csv, bulls.csv and cows.csv. A file that's none isn't there.
pub data Files {
  herd: Text = records,
  groups: Text? = none,
  bulls: Text? = none,
  cows: Text? = none,
}

// Plays the scene on a new machine that has these files.
pub fn Files.on_machine(self, scene: fn()) {
  scenarios.run(main, autostart: false, () => {
    write_file("herd.csv", @herd)
    if @groups is some(text) { write_file("groups.csv", text) }
    if @bulls is some(text) { write_file("bulls.csv", text) }
    if @cows is some(text) { write_file("cows.csv", text) }
    scene()
  })
}

pub fn Files.run(self, command: Str) -> CommandResult {
  var ended: CommandResult? = none
  @on_machine(() => { ended = run_command(command) })
  ended else panic("the scene was played")
}

// Plans for the listed bulls, and for the listed cows if that file is there.
pub fn Files.plan(self, options: Str) -> CommandResult {
  with_cows = if @cows is none { "" } else { " --cows cows.csv" }
  @run("plan herd.csv --bulls bulls.csv{with_cows} {options}")
}

pub fn printed(lines: Str) -> CommandResult { CommandResult { stdout: "{lines}\n" } }

pub fn refused(message: Str) -> CommandResult {
  CommandResult { exit_code: 1, stderr: "herd: {message}\n" }
}

test "an animal that isn't in the pedigree is refused" with scenarios {
  expect Files {}.run("kinship herd.csv Toro Lnua") == refused("Lnua isn't in the pedigree")
}

test "plan needs a limit, and names the file that has a mistake" with scenarios {
  files = Files { bulls: "id,capacity\nLuna,5\n" }
  expect files.plan("").exit_code == 2
  expect files.plan("--limit 0") == refused("bulls.csv, line 2: Luna isn't a male")
}

test "a file that can't be read ends the run with 2" with scenarios {
  expect Files {}.run("inbreeding x")
    == CommandResult { exit_code: 2, stderr: "herd: \"x\": no such file or folder\n" }
}

test "a reader that goes away ends the run quietly" with scenarios {
  Files {}.on_machine(() => {
    process = start_command("inbreeding herd.csv")
    process.close_output()
    expect process.wait_for_exit(1m) == 141
  })
}
