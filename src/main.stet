// echoes NOTE... makes a puzzle that hides disguised copies of a motif in a melody.
import cli
import io
import system
import ./compose { Refusal }
import ./options { Options }
import ./page { Page }
import ./puzzle { Puzzle, Request, max_count }
import ./sound

const request_error = 2
const output_error = 1

// A fresh seed is short enough to copy from a printed page.
const fresh_seeds = 1_000_000

fn explain(refusal: Refusal, request: Request) -> Text {
  range = request.range_text()
  match refusal {
    :motif_out_of_range => "the motif doesn't fit in the range {range}"
    :no_room(disguise) => "the range {range} has no room for the disguise \"{disguise.label}\": widen it, or name only the other disguises"
    :too_cramped => "found no melody in the range {range} without accidental copies: widen it"
    :no_room_for_cadence => "the range {range} has no room for --cadence, which walks down five notes to the home note of {request.scale.name()}: widen it"
    :cadence_looks_alike => "--cadence would end the melody with the motif's own shape, which can't be an echo here: change the motif, the disguises, the range or any rhythm, or leave out --cadence"
  }
}

fn report(exit_code: u8, message: Str) -> u8 {
  io.report(exit_code, "echoes: {system.unquoted_line(message)}")
}

// cli's own message leaves out the limits if a count has too many digits for an Int.
fn report_usage(e: cli.Error) -> u8 {
  least = match (e.reason, e.name.unquoted()) {
    (:invalid, "--echoes") => 1
    (:invalid, "--near-misses") => 0
    else => return cli.report(e)
  }

  report(request_error, "{e.name} must be {least} to {max_count} (see --help)")
}

fn notify(message: Str) { Log.line("echoes: {system.unquoted_line(message)}") }

// Tells the teacher what could mislead a class about a worksheet that has been written.
fn give_notices(given: Options, request: Request, worksheet: Page) {
  if given.cadence and given.scale is none {
    notify(
      "--cadence walks down to the home note of {request.scale.name()}, the simplest major scale that fits: --scale chooses another"
    )
  }

  if worksheet.length > page.a4_length {
    notify(
      "the page is {worksheet.length} mm long, which is longer than A4: print it to PDF and fit that to the paper, or ask for fewer echoes or near misses"
    )
  }
}

type SameFile { option: Text }

data Output { option: Text, path: Path }

fn outputs(given: Options) -> List<Output> {
  var all: List<Output> = [Output { option: "--out", path: given.out?.path() else "/dev/stdout" }]
  if given.key is some(file) { all.push(Output { option: "--key", path: file.path() }) }
  if given.sound is some(file) { all.push(Output { option: "--sound", path: file.path() }) }
  all
}

// Fails if one output would replace another, or run into it. A device, such as /dev/null or a
// terminal, keeps nothing and so can be shared.
fn check_apart(all: [Output]) {
  for at, later in all {
    for earlier in all[..at] {
      if io.is_same_file(earlier.path, later.path) and io.stat(later.path)?.kind != :char_device {
        fail SameFile { option: later.option }
      }
    }
  }
}

// Two names can only be compared once the file exists, so they're checked before each output.
fn write<E>(given: Options, path: Path?, fill: fn(fn([u8]) fails io.Error) fails E | io.Error) {
  check_apart(outputs(given))
  io.save_or_print(path, fill)
}

fn write_all(given: Options, made: Puzzle, seed: u64) {
  worksheet = page.worksheet(made, seed)
  write(given, given.out?.path(), add => add(worksheet.svg))
  give_notices(given, made.request, worksheet)  // Now, since a later file may fail.
  if given.key is some(file) {
    write(given, file.path(), add => add(page.answer_key(made, seed).svg))
  }

  if given.sound is some(file) { write(given, file.path(), add => sound.write_wav(made, add)) }
}

fn main() -> u8 {
  // No work begins on a count that's too large, and nothing is written without a puzzle.
  claim before compose.compose(asked, _, _) {
    1 <= asked.echo_count <= 100 and 0 <= asked.near_miss_count <= 100
  }

  claim before io.save_or_print(_, _) { compose.compose returned _ }
  claim never uses files except [io.save_or_print, io.is_same_file, io.stat]

  given = cli.read<Options>("echoes") catch e { return report_usage(e) }
  request = given.request() catch mistake { return report(request_error, mistake.message) }
  seed = given.seed else u64(Random.below(fresh_seeds))
  made = compose.compose(request, seed) catch refusal {
    return report(request_error, explain(refusal, request))
  }

  write_all(given, made, seed) catch e {
    return match e {
      SameFile(same) => report(request_error, "{same.option} names the same file as another output")
      io.Error(reason) => report(output_error, "{reason}")
    }
  }

  0
}
