// Prints the type of each file that's named on the command line, reading only what's asked for.

import io
import sniff { Match, Sample, Sniffer }
import ./formats

// A small read costs as much as one of this size, which usually answers the next request too.
const block_size = 512

fn identify_file(sniffer: Sniffer, path: Path) -> Match? {
  file = io.open(path)
  var seen = Sample()
  loop {
    match sniffer.sniff(seen, "{path}") {
      :final(best) => return best
      :needs(range, _) => {
        var buffer = List.filled(max(range.size, block_size), u8(0))
        count = file.read_at(range.at, edit buffer)
        if count == 0 { seen.end_at(range.at) } else { seen.add(range.at, buffer[..count]) }
      }

      // A device doesn't report its size, and may be far too large to read to its end.
      :needs_size(so_far) if file.stat().kind != :file => return so_far
      :needs_size(_) => seen.set_size(file.size())
    }
  }
}

fn print_match(best: Match) {
  for step in best.evidence {
    places = step.ranges.map(range => "{range.at}..{range.at + range.size}")
    Console.print("  {step.name} matched at {places.join(", ")}")
  }

  match best.chosen_by {
    :contents => {}
    :file_name => Console.print("  its name chose it over {best.tied_with.join(", ")}")
    :listing_order => Console.print("  it could also be {best.tied_with.join(", ")}")
  }
}

fn main() -> u8 {
  paths = Env.args()
  if paths.is_empty() {
    Log.line("usage: demo FILE...")
    return 2
  }

  sniffer = formats.sniffer()
  var exit_code: u8 = 0
  for path in paths {
    answer = identify_file(sniffer, "{path}") catch e {
      Log.line("{e}")
      exit_code = 1
      continue
    }

    Console.print("{path}: {answer?.name else "unknown"}")
    if answer is some(best) { print_match(best) }
  }

  exit_code
}
