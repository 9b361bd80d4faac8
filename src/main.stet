// The command line. This module reads the files and prints, and no other does.
import cli
import io
import system
import ./fraction { Fraction }
import ./herd { Herd, InGroups, read_groups }
import ./mating { Mating }
import ./plan_report
import ./report { IgnoredColumns, Standards }
import ./roster { CowList }
import ./sheet { Mistake }

// A plan is only ever made for the number that was typed after --limit.
claim before Mating.new(_, _, _, limit) {
  any cli.read<Options>(_, _, _, _, _) returned options {
    options.command is :plan(_, planning) and limit.is_written_as(planning.limit.typed)
  }
}

// No report comes from a file with a zero byte.
claim before io.with_stdout(_) {
  every io.read(_, _) returned contents { not contents.has(0) }
}

claim never uses files except [io.read]

// Calculates exact inbreeding from a cattle pedigree. PEDIGREE is a CSV file with the columns id,
// sex, sire and dam.
data Options {
  close: Threshold = default_close,  // name the ancestors behind a kinship of this or more
  generations: Size = 3,             // mark a pedigree with fewer complete generations as shallow
  groups: cli.File?,                 // a CSV file with the columns group and bull
  command: Command,
}

type Command =
  | inbreeding(pedigree: cli.File)                          // list each animal's inbreeding
  | kinship(pedigree: cli.File, animal: Text, other: Text)  // show how two animals are related
  | plan(pedigree: cli.File, Planning)                      // assign cows to bulls

fn Command.pedigree(self) -> cli.File {
  match self {
    :inbreeding(file) | :kinship(file, _, _) | :plan(file, _) => file
  }
}

data Planning {
  // a CSV file with the columns id and capacity
  bulls: cli.File,
  // a CSV file with the column id (every female with a row by default), and an optional column bull
  // that names a cow's bull, or is blank to leave the choice to the plan
  cows: cli.File?,
  // the highest kinship that a pairing may have, such as 1/16 or 6.25%
  limit: Threshold,
}

Options is cli.Cli {
  close as "--close KINSHIP",
  generations as "--generations N",
  groups as "--groups FILE",
  command as "COMMAND"
}

Planning is cli.Cli {
  bulls as "--bulls FILE", cows as "--cows FILE", limit as "--limit KINSHIP"
}

// A kinship on the command line.
type Threshold { typed: Text, kinship: Fraction }
  claim @kinship.is_written_as(@typed)

const default_close = Threshold { typed: "1/32", kinship: Fraction(1, 32) }

Threshold is Shown {
  fn text(self) -> Text { @typed }
}

Threshold is FromText {
  misfit = "must be from 0 to 1, written as 1/16, 6.25% or 0.0625"
  fn read(text: Str) -> Threshold? {
    claim if result is some(threshold) { threshold.typed == text }

    Threshold { typed: text, kinship: try Fraction.parse(text) }
  }
}

table Exit      | code: u8 {
  done          | 0
  refused       | 1
  cannot_run    | 2
  cows_left_out | 3
}

type Failure { exit: Exit, message: Text }

// Reads a file and parses it, and names the file in any failure.
fn load<T: Owned>(file: cli.File, parse: fn(Str) -> T fails Mistake | Failure) -> T {
  contents = io.read(file.path()) catch e { fail unreadable(e) }

  // This can't wait for `sheet.read`, since the damage may have cut a character in two.
  sheet.check_for_zeros(contents) catch e { fail refusal(file, e) }
  text = contents.utf8() else fail unreadable(io.error(file.path(), :not_utf8))
  parse(text) catch Mistake(e) { fail refusal(file, e) }
}

fn unreadable(error: io.Error) -> Failure { Failure { exit: :cannot_run, message: "{error}" } }

fn refusal(file: cli.File, mistake: Mistake) -> Failure {
  Failure { exit: :refused, message: "{file}, line {mistake.line}: {mistake.message}" }
}

fn load_herd(pedigree: cli.File, groups_file: cli.File?) -> (Herd, IgnoredColumns) {
  groups = groups_file.map(file => load(file, text => read_groups(text)))
  herd = load(pedigree, text => Herd.read(text, groups) catch InGroups(e) {
    fail refusal(groups_file else panic("the groups came from it"), e.mistake)
  })

  (herd, IgnoredColumns { of_groups: groups?.ignored_columns else [] })
}

fn find(herd: Herd, name: Str) -> Size {
  herd.find(name) else fail Failure { exit: :refused, message: "{name} isn't in the pedigree" }
}

fn print(text: Str) {
  io.with_stdout(add => add(text)) catch e {
    fail Failure { exit: :cannot_run, message: "the output is incomplete: {e}" }
  }
}

fn plan(herd: Herd, planning: Planning, standards: Standards, ignored: IgnoredColumns) -> Exit {
  bulls = load(planning.bulls, text => roster.read_bulls(herd, text))
  CowList { cows, ignored_columns } = if planning.cows is some(file) {
    load(file, text => roster.read_cows(herd, bulls, text))
  } else {
    CowList { cows: roster.every_cow(herd) }
  }

  mating = Mating(herd, cows, bulls, planning.limit.kinship) catch Mistake(e) {
    fail refusal(planning.cows else panic("the choices came from it"), e)
  }

  print(plan_report.text(mating, standards, IgnoredColumns { ..ignored, of_cows: ignored_columns }))
  if mating.serves_every_cow() { :done } else { :cows_left_out }
}

fn run(options: Options) -> Exit {
  standards = Standards { close: options.close.kinship, generations: options.generations }
  (herd, ignored) = load_herd(options.command.pedigree(), options.groups)
  match options.command {
    :inbreeding(_) => print(report.inbreeding(herd, standards, ignored))
    :kinship(_, animal, other) =>
      print(report.kinship(herd, find(herd, animal), find(herd, other), standards, ignored))
    :plan(_, planning) => return plan(herd, planning, standards, ignored)
  }

  :done
}

fn main() -> u8 {
  options = cli.read<Options>("herd") catch e { return cli.report(e) }
  exit = run(options) catch failure {
    return io.report(failure.exit.code, "herd: {system.unquoted_line(failure.message)}")
  }

  exit.code
}
