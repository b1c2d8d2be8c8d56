// echoes NOTE... makes a puzzle that hides disguised copies of a motif in a melody.
import cli
import io
import system
import ./compose { Refusal }
import ./options { Options }
import ./page
import ./puzzle { Request }

const request_error = 2
const output_error = 1

// A fresh seed is short enough to copy from a printed page.
const fresh_seeds = 1_000_000

fn explain(refusal: Refusal, request: Request) -> Text {
  range = request.range_text()
  match refusal {
    :motif_out_of_range => "the motif doesn't fit in the range {range}"
    :no_room(disguise) => "the range {range} has no room for the disguise \"{disguise.label}\": widen it, or name only the other disguises"
    :too_cramped => "found no melody in the range {range} without accidental copies: widen it"
  }
}

fn report(exit_code: u8, message: Str) -> u8 {
  io.report(exit_code, "echoes: {system.unquoted_line(message)}")
}

fn main() -> u8 {
  given = cli.read<Options>("echoes") catch e { return cli.report(e) }
  request = given.request() catch mistake { return report(request_error, mistake.message) }
  seed = given.seed else u64(Random.below(fresh_seeds))
  made = compose.compose(request, seed) catch refusal {
    return report(request_error, explain(refusal, request))
  }

  io.save_or_print(given.out?.path(), add => add(page.worksheet(made, seed))) catch e {
    return report(output_error, "{e}")
  }

  0
}
