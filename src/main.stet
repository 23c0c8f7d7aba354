// The command line: reads the outlines, and prints the report.
import cli
import io
import system
import ./axis { Length }
import ./census { Census }
import ./frame { Span }
import ./input
import ./layout { Layout, Spacing }
import ./links { Linking, Percent }
import ./pixels { MinArea }
import ./report
import ./rulings
import ./specimen

// Counts traced cells with an unbiased counting frame, so that none is counted twice.
data Options {
  file: cli.FileOrDash,  // the outlines, as JSON, or - for standard input
  frame: Dimensions?,    // the size of each frame in pixels (default: one frame)
  step: Dimensions?,     // from one frame's corner to the next (default: frames tile)
  depth: Length?,        // slices in each volume (default: all of them)
  x: Span?,              // lay frames over only these pixel columns, numbered from 0
  y: Span?,              // lay frames over only these pixel rows, numbered from 0
  slices: Span?,         // count in only these slices, numbered from 1
  overlap: Percent = 0,  // the percentage of the smaller outline that a link needs
  rulings: cli.File?,    // pairs of outlines to join or cut, as JSON
  min_pixels: MinArea?,  // leave out, and list, the cells whose outlines all cover fewer pixels
} where step is none or frame is not none, "--step needs --frame"

Options is cli.Cli {
  file as "FILE"
  frame as "--frame WxH"
  step as "--step WxH"
  depth as "--depth N"
  x as "--x FROM-TO"
  y as "--y FROM-TO"
  slices as "--slices FROM-TO"
  overlap as "--overlap P"
  rulings as "--rulings FILE"
  min_pixels as "--min-pixels N"
}

data Dimensions { width: Length, height: Length }

Dimensions is Shown {
  fn text(self) -> Text { "{@width}x{@height}" }
}

Dimensions is FromText {
  misfit = "must be a width and a height in pixels, such as 100x80"

  fn read(text: Str) -> Dimensions? {
    (width, some(height)) = text.cut('x') else return none
    Dimensions {
      width: try Length.of(try width.parse_digits(10)),
      height: try Length.of(try height.parse_digits(10)),
    }
  }
}

fn Options.layout(self) -> Layout {
  Layout {
    across: Spacing { range: @x, size: @frame?.width, step: @step?.width },
    down: Spacing { range: @y, size: @frame?.height, step: @step?.height },
    depth: Spacing { range: @slices, size: @depth },
  }
}

fn run(options: Options) -> Text {
  traced = specimen.parse(io.reader_or_stdin(options.file.path()).read_all())
  var linking = Linking { min_overlap: options.overlap }
  if options.rulings is some(file) {
    linking.rulings = rulings.parse(io.reader(file.path()).read_all(), traced.outlines)
  }

  report.text(
    Census(traced, options.layout(), linking, min_pixels: options.min_pixels else 1),
    lists_specks: options.min_pixels is not none,
    lists_rulings: options.rulings is not none,
  )
}

// Prints the message on standard error, with any control characters escaped, and returns the code.
fn report_error(exit_code: u8, message: Str) -> u8 {
  io.report(exit_code, "cellcount: {system.unquoted_line(message)}")
}

fn main() -> u8 {
  options = cli.read<Options>("cellcount", reject_repeats: true) catch e { return cli.report(e) }
  output = run(options) catch e {
    return match e {
      input.Invalid(invalid) => report_error(1, invalid.message)
      layout.Misfit(misfit) => report_error(2, misfit.message)
      io.Error(unreadable) => report_error(2, "{unreadable}")
    }
  }

  io.with_stdout(print => print(output)) catch e {
    return report_error(3, "the output is incomplete: {e}")
  }

  0
}
