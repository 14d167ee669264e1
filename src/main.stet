// The command: it reads each map, orders its routes once, and saves a picture at each width.
import cli
import cores
import io
import system
import ./bundles { Width }
import ./drawing
import ./map_file
import ./order
import ./png

const default_width = 8

type Spacing = Int where 0 <= it <= png.max_side
type Maps = List<cli.File> where it.size > 0

// Draws transit routes as parallel ribbons. For each MAP and each width, it saves a picture such as
// city-8.png, and prints its size and the number of crossings.
data Options {
  maps: Maps,
  out: cli.File?,        // the folder for the pictures (default: the current one)
  widths: List<Width>,   // a ribbon's width (default: 8)
  spacing: Spacing = 0,  // make a step of the grid at least this many ribbons wide
  no_text: Bool,         // leave out all text
}

Options is cli.Cli {
  maps as "MAP", out as "-o --out FOLDER", widths as "-w --width PIXELS"
}

table Problem | exit_code: u8 {
  bad_map     | 1
  bad_input   | 2
  not_saved   | 3
}

data Failure { problem: Problem, message: Text }

// The name of a map's file, without its folder or its extension.
fn stem(map: cli.File) -> Text {
  path = "{map}"
  (whole, last) = path.cut_last('/')
  (last else whole).cut_last('.').0
}

// What there is to say about a map. Maps are drawn side by side, but reported in order.
data Report { warning: Text? = none, pictures: List<Text> = [], failure: Failure? = none }

// Each picture is painted `at_once` strips at a time.
fn draw_map(map: cli.File, options: Options, at_once: Int, edit report: Report) {
  file = io.read(map.path()) catch e { fail Failure { problem: :bad_input, message: "{e}" } }
  network = map_file.parse(file) catch e {
    fail Failure { problem: :bad_map, message: "{map}:{e.line}: {e.message}" }
  }

  missing = drawing.missing_characters(network)
  if not options.no_text and not missing.is_empty() {
    listed = missing.map(char => "{char}").join(" ")
    report.warning = "ribbons: {map}: warning: the font lacks these characters: {listed}"
  }

  ordering = order.choose(network)
  widths: List<Width> = if options.widths.is_empty() { [default_width] } else { options.widths }
  for width in widths {
    style = drawing.Style { width, spacing: options.spacing, has_text: not options.no_text }
    picture = drawing.draw(network, ordering.lanes, style) catch _ {
      message = "{map}: at width {width}, a side would be over {png.max_side.with_commas()} pixels"
      fail Failure { problem: :bad_map, message }
    }

    name = "{stem(map)}-{width}.png"
    folder: Path = options.out?.path() else "."
    {
      io.make_folders(folder)
      io.save_with("{folder}/{name}", add => picture.write_png(at_once, add))
    } catch e {
      fail Failure { problem: :not_saved, message: "{e}" }
    }

    crossings = ordering.crossings.with_noun("crossing", "crossings")
    report.pictures.push("{name}: {picture.width} x {picture.height}, {crossings}")
  }
}

fn report_on(index: Int, options: Options, core_count: Int) -> Report {
  // Only the last few maps leave any core idle, to help with their strips.
  at_once = if options.maps.size - index < core_count { 2 * core_count } else { 1 }
  var report = Report {}
  draw_map(options.maps[index], options, at_once, edit report) catch e { report.failure = e }
  report
}

// Prints a report, and raises the exit code to its own.
fn print_report(edit exit_code: u8, take report: Report) {
  if report.warning is some(warning) { io.print_error(warning) }
  for line in report.pictures { Console.print(line) }
  if report.failure is some(e) {
    code = io.report(e.problem.exit_code, "ribbons: {system.unquoted_line(e.message)}")
    exit_code = max(exit_code, code)
  }
}

fn main() -> u8 {
  options = cli.read<Options>("ribbons") catch e { return cli.report(e) }
  if Set.of(options.maps.map(map => stem(map))).size < options.maps.size {
    return cli.report(cli.invalid("ribbons", "two maps have one name, so their pictures would too"))
  }

  core_count = cores.count()

  // One bad proposal doesn't stop the others.
  cores.fold(
    List.filled_by(options.maps.size, index => index),
    :in_order,
    u8(0),
    index => report_on(index, options, core_count),
    (edit code, take report) => print_report(edit code, report),
  )
}
