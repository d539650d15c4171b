// One pass over the logs.
import io
import ./cards
import ./logs

pub data Plan { paths: List<Path>, read_size: Size }

pub data Counts {
  masked: Size = 0,
  waiting_bytes: Size = 0,  // in an unfinished last line
}

pub type Outcome = scrubbed(name: Text, Counts) | failed(io.Error)

pub data Report { outcomes: List<Outcome> }

fn scrub_log(path: Path, plan: Plan) -> Counts {
  log = logs.open(path)
  extent = log.extent(0, plan.read_size)
  var counts = Counts { waiting_bytes: extent.size - extent.lines_end }, at = 0
  while at < extent.lines_end {
    piece = log.read_piece(at, extent.lines_end, plan.read_size)
    counts.masked += cards.count(cards.find(piece))
    at += piece.size
  }

  counts
}

// A log that fails doesn't hold up the others.
pub fn run(plan: Plan) -> Report {
  var outcomes = List<Outcome>()
  for path in plan.paths {
    outcomes.push(Outcome.scrubbed("{path}", scrub_log(path, plan)) catch e { :failed(e) })
  }

  Report { outcomes }
}
