// badframes [LISTING]
//
// Reads a listing of rendered frames, and prints the ones that have to be made again.
import cli
import io
import system
import ./listing { Listing }
import ./machines
import ./report
import ./review

// Says which rendered frames have to be made again. Exits with 1 if there are any.
data Options {
  file: cli.FileOrDash?,  // the night's listing; standard input if there's none
}

Options is cli.Cli { file as "LISTING" }

type BadListing { message: Text }

fn read_listing(file: cli.FileOrDash?) -> Listing {
  var night = Listing.new(), line_number = 0
  io.reader_or_stdin(file?.path()).each_line(line => {
    line_number += 1
    night.add_line(line)
  }) catch e {
    match e {
      listing.Problem(problem) => fail BadListing {
        message: "line {line_number}: {problem.message}",
      }
      io.Error(reason) => fail BadListing { message: "{reason}" }
    }
  }

  // The script that writes the listing may have died, and that mustn't pass for a good night.
  if night.shots.is_empty() { fail BadListing { message: "the listing declares no shots" } }
  night
}

fn main() -> u8 {
  options = cli.read<Options>("badframes") catch e { return cli.report(e) }
  night = read_listing(options.file) catch e {
    return io.report(2, "badframes: {system.unquoted_line(e.message)}")
  }

  reviews = night.shots.map((_, shot) => review.review(shot))
  output = report.summary(reviews)
    + report.suspects(machines.find_suspects(reviews))
    + report.doubts(reviews)
  io.with_stdout(add => add(output)) catch e {
    return io.report(3, "badframes: the output is incomplete: {e}")
  }

  if reviews.all(shot => shot.redo().is_empty()) { 0 } else { 1 }
}
