// badframes [OPTIONS] [LISTING]
//
// Reads a listing of rendered frames, and prints the ones that have to be made again.
import cli
import io
import system
import ./footage { Speed, Thresholds }
import ./listing { Listing }
import ./machines
import ./report
import ./review { Review }

const usual = Thresholds {}

// Says which rendered frames have to be made again. Exits with 1 if there are any.
data Options {
  file: cli.FileOrDash?,            // the night's listing; standard input if there's none
  explain: Bool,                    // also say what's wrong with each frame, and who made it when
  ranges: Bool,                     // print only each shot's ranges, for a render queue
  tolerance: u8 = usual.tolerance,  // the largest change in a tile that's never sudden
  black: u8 = usual.black,          // the brightest that a black tile can be
  speed: Speed = usual.speed,       // the most tiles that something crosses in a frame
} where not (explain and ranges), "--explain and --ranges can't be used together"

Options is cli.Cli { file as "LISTING" }

type BadListing { message: Text }

fn read_listing(file: cli.FileOrDash?) -> Listing {
  var night = Listing.new(), line_number = 0
  io.reader_or_stdin(file?.path()).each_line(line => {
    line_number += 1
    night.add_line(line)
  }) catch e {
    match e {
      listing.Problem(problem) => fail BadListing {
        message: "line {line_number}: {problem.message}",
      }
      io.Error(reason) => fail BadListing { message: "{reason}" }
    }
  }

  // The script that writes the listing may have died, and that mustn't pass for a good night.
  if night.shots.is_empty() { fail BadListing { message: "the listing declares no shots" } }
  night
}

fn output_for(reviews: [Review], options: Options) -> Text {
  if options.ranges { return report.ranges(reviews) }

  var text = report.summary(reviews)
  if options.explain { text.add(report.faulty_frames(reviews)) }
  text.add(report.suspects(machines.find_suspects(reviews), options.explain))
  text.add(report.doubts(reviews))
  text
}

fn main() -> u8 {
  options = cli.read<Options>("badframes") catch e { return cli.report(e) }
  night = read_listing(options.file) catch e {
    return io.report(2, "badframes: {system.unquoted_line(e.message)}")
  }

  thresholds = Thresholds {
    tolerance: options.tolerance,
    black: options.black,
    speed: options.speed,
  }

  reviews = night.shots.map((_, shot) => review.review(shot, thresholds))
  io.with_stdout(add => add(output_for(reviews, options))) catch e {
    return io.report(3, "badframes: the output is incomplete: {e}")
  }

  if reviews.all(shot => shot.redo().is_empty()) { 0 } else { 1 }
}
