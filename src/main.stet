// badframes [OPTIONS] [LISTING]
//
// Reads a listing of rendered frames, and prints the ones that have to be made again.
import cli
import io
import system
import ./clips
import ./footage
import ./listing { Listing }
import ./machines
import ./report
import ./review { Review }
import ./thresholds { Speed, Thresholds }

const usual = Thresholds {}

// Says which rendered frames have to be made again. Exits with 1 if there are any.
data Options {
  file: cli.FileOrDash?,            // the night's listing; standard input if there's none
  explain: Bool,                    // also say what's wrong with each frame, and who made it when
  ranges: Bool,                     // print only each shot's ranges, for a render queue
  tolerance: u8 = usual.tolerance,  // the largest change in a tile that's never sudden
  black: u8 = usual.black,          // the brightest that a black tile can be
  speed: Speed = usual.speed,       // the most tiles that something crosses in a frame
} where not (explain and ranges), "--explain and --ranges can't be used together"

Options is cli.Cli { file as "LISTING" }

type BadListing { message: Text }

fn read_listing(file: cli.FileOrDash?) -> Listing {
  // A wrong line, or input that breaks off with an error, is never passed over.
  claim if succeeds { Listing.add_line never failed }
  claim if succeeds {
    io.Reader.each_line never failed and not result.shots.is_empty()
  }

  var night = Listing.new(), line_number = 0
  io.reader_or_stdin(file?.path()).each_line(line => {
    claim any Listing.add_line(_, added) returned _ { added == line } or fails

    line_number += 1
    night.add_line(line)
  }) catch e {
    match e {
      listing.Problem(problem) => fail BadListing {
        message: "line {line_number}: {problem.message}",
      }
      io.Error(reason) => fail BadListing { message: "{reason}" }
    }
  }

  // The script that writes the listing may have died, and that mustn't pass for a good night.
  if night.shots.is_empty() { fail BadListing { message: "the listing declares no shots" } }
  night
}

fn output_for(reviews: [Review], options: Options) -> Text {
  claim if options.ranges {
    result == report.ranges(reviews)
  } else {
    result.starts_with(report.summary(reviews))
  }

  if options.ranges { return report.ranges(reviews) }

  var text = report.summary(reviews)
  if options.explain { text.add(report.faulty_frames(reviews)) }
  text.add(report.suspects(machines.find_suspects(reviews), options.explain))
  text.add(report.doubts(reviews))
  text
}

fn review_night(night: Listing, options: Options) -> List<Review> {
  claim result == night.shots.values().map(
    shot => review.review(
      shot,
      Thresholds { tolerance: options.tolerance, black: options.black, speed: options.speed },
      night.distrust,
    )
  )

  thresholds = Thresholds {
    tolerance: options.tolerance,
    black: options.black,
    speed: options.speed,
  }

  night.shots.map((_, shot) => review.review(shot, thresholds, night.distrust))
}

// Nothing compares pictures except by way of the cuts.
claim never uses footage.Footage.new except [clips.check_between_cuts]

fn run(options: Options) -> u8 {
  claim before read_listing(file) { file == options.file }

  // A listing that's refused gets no report.
  claim if read_listing failed _ { result == 2 and io.printed() == "" }

  // Otherwise every shot is reported, and 0 means that there's nothing to redo.
  claim read_listing failed _ or any read_listing(_) returned listed {
    result == 3
      or (io.printed() == output_for(review_night(listed, options), options).bytes
        and result
          == if review_night(listed, options).all(shot => shot.redo().is_empty()) { 0 } else { 1 })
  }

  claim (result == 3) == (io.with_stdout failed _)

  night = read_listing(options.file) catch e {
    return io.report(2, "badframes: {system.unquoted_line(e.message)}")
  }

  reviews = review_night(night, options)
  io.with_stdout(add => add(output_for(reviews, options))) catch e {
    return io.report(3, "badframes: the output is incomplete: {e}")
  }

  if reviews.all(shot => shot.redo().is_empty()) { 0 } else { 1 }
}

fn main() -> u8 {
  claim cli.read<Options> failed _ or any run(_) returned code { result == code }
  claim before run(given) {
    any cli.read<Options>(_) returned asked { given == asked }
  }

  options = cli.read<Options>("badframes") catch e { return cli.report(e) }
  run(options)
}
