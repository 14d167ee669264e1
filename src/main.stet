// The command: it reads each map, orders its routes once, and saves a picture at each width. To
// compare maps, it first reads them all and finds their frames.
import cli
import cores
import io
import semaphore { Semaphore }
import sockets
import system
import tasks
import ./bundles { Width }
import ./changes
import ./comparison { Comparison }
import ./drawing { Style }
import ./map_file
import ./network { Network }
import ./order
import ./png
import ./raster { Picture }
import ./scene { TooLarge }

const default_width = 8

// A core has this many maps in hand, so that it can work on one while the other waits for the disk.
// They take turns at its easel, since a picture needs far more memory than a map.
const maps_in_hand = 2
shared port Easel = Semaphore

fn at_easel<R: Any, E>(work: fn() -> R fails E) -> R fails E | tasks.CancelReason {
  semaphore.with_permit(Easel, () => work())
}

fn stop_if_canceled() {
  if tasks.is_canceled() { fail tasks.CancelReason.shutdown }
}

type Spacing = Int where 0 <= it <= png.max_side
type Maps = List<cli.File> where it.size > 0

// Draws transit routes as parallel ribbons. For each MAP and each width, it saves a picture such as
// city-8.png, and prints its size and the number of crossings.
data Options {
  maps: Maps,
  out: cli.File?,        // the folder for the pictures (default: the current one)
  widths: List<Width>,   // a ribbon's width (default: 8)
  spacing: Spacing = 0,  // make a step of the grid at least this many ribbons wide
  no_text: Bool,         // leave out all text
  compare: Bool,         // draw all the maps in one frame, and say how each differs from the first
} where not compare or maps.size > 1, "--compare needs a base map and at least one proposal"

Options is cli.Cli {
  maps as "MAP", out as "-o --out FOLDER", widths as "-w --width PIXELS"
}

// One for each width.
fn Options.styles(self) -> List<Style> {
  widths: List<Width> = if @widths.is_empty() { [default_width] } else { @widths }
  widths.map(width => Style { width, spacing: @spacing, has_text: not @no_text })
}

table Problem | exit_code: u8 {
  bad_map     | 1
  bad_input   | 2
  not_saved   | 3
}

data Failure { problem: Problem, message: Text }

// Prints it, and returns its exit code.
fn Failure.report(self) -> u8 {
  io.report(@problem.exit_code, "ribbons: {system.unquoted_line(@message)}")
}

// The name of a map's file, without its folder or its extension.
fn stem(map: cli.File) -> Text {
  path = "{map}"
  (whole, last) = path.cut_last('/')
  (last else whole).cut_last('.').0
}

// What there is to say about a map.
data Report { warnings: List<Text> = [], lines: List<Text> = [], failures: List<Failure> = [] }

// Hands out the maps, which are drawn side by side, and prints their reports in order.
type Dispatcher {
  reports: List<Report?>,  // for each map, from when it's drawn until it's printed
  started: Int = 0,
  finished: Int = 0,
  printed: Int = 0,
  worst: u8 = 0,
}

locked port Batch = Dispatcher { next_map, unfinished, finish, exit_code }

fn Dispatcher.next_map(edit self) -> Int? {
  if @started == @reports.size { return none }
  @started += 1
  @started - 1
}

fn Dispatcher.unfinished(self) -> Int { @reports.size - @finished }

fn Dispatcher.finish(edit self, map: Int, take drawn: Report) {
  @reports[map] = drawn
  @finished += 1
  while @printed < @reports.size and @reports[@printed].take() is some(report) {
    @printed += 1
    for warning in report.warnings { io.print_error(warning) }
    for line in report.lines { Console.print(line) }
    _ = Stdout.flush()  // Each core has its own buffer. Lost output is reported at the exit.
    for failure in report.failures { @worst = max(@worst, failure.report()) }
  }
}

fn Dispatcher.exit_code(self) -> u8 { @worst }

fn read_map(map: cli.File) -> Network {
  file = io.read(map.path()) catch e { fail Failure { problem: :bad_input, message: "{e}" } }
  map_file.parse(file) catch e {
    fail Failure { problem: :bad_map, message: "{map}:{e.line}: {e.message}" }
  }
}

type Outcome<T> = refused(Failure) | accepted(T)

// For each map that was named and accepted, `members` has its position in the comparison.
data Compared { members: List<Outcome<Int>>, comparison: Comparison }

// The base failed, and so perhaps did some proposals.
data NoBase { failures: List<Failure> }

fn try_to_read(map: cli.File) -> Outcome<Network> {
  :accepted(read_map(map) catch failure { return :refused(failure) })
}

fn compare(options: Options) -> Compared fails NoBase {
  var members = List<Outcome<Int>>(), networks = List<Network>(), failures = List<Failure>()
  for outcome in take cores.map(options.maps, map => try_to_read(map)) {
    match take outcome {
      :refused(failure) => {
        members.push(:refused(failure))
        failures.push(failure)
      }
      :accepted(network) => {
        members.push(:accepted(networks.size))
        networks.push(network)
      }
    }
  }

  if members[0] is :refused(_) { fail NoBase { failures } }
  Compared { members, comparison: Comparison(networks, options.styles()) }
}

fn add_warnings(map: cli.File, network: Network, options: Options, edit report: Report) {
  missing = drawing.missing_characters(network)
  if not options.no_text and not missing.is_empty() {
    listed = missing.map(char => "{char}").join(" ")
    report.warnings.push("ribbons: {map}: warning: the font lacks these characters: {listed}")
  }

  for route, pieces in network.piece_counts() {
    if pieces == 1 { continue }
    name = network.routes[route].name
    report.warnings.push("ribbons: {map}: warning: route {name} is in {pieces} pieces")
  }
}

fn save_pictures(
  map: cli.File,
  crossings: Int,
  options: Options,
  edit has_folder: Bool,
  edit report: Report,
  draw: fn(Style) -> Picture fails TooLarge,
) {
  folder: Path = options.out?.path() else "."
  for style in options.styles() {
    width = style.width
    name = "{stem(map)}-{width}.png"
    var picture: Picture? = at_easel(() => draw(style)) catch TooLarge(_) {
      message = "{map}: at width {width}, a side would be over {png.max_side.with_commas()} pixels"
      report.failures.push(Failure { problem: :bad_map, message })
      continue
    }

    var size = ""
    {
      stop_if_canceled()
      if not has_folder { io.make_folders(folder) }
      has_folder = true

      // Only the last few maps leave any core idle, to help with their strips.
      at_once = if Batch.unfinished() < cores.count() { 2 * cores.count() } else { 1 }
      stop_if_canceled()

      // The picture is dropped before the file is synced, when the core goes on to another map.
      io.save_with("{folder}/{name}", add => {
        drawn = picture.take() else panic("it's saved once")
        size = "{drawn.width} x {drawn.height}"
        at_easel(() => drawn.write_png(at_once, piece => {
          add(piece)
          _ = tasks.yield_now()  // The other map may be ready to finish its save.
          stop_if_canceled()
        }))
      })
    } catch io.Error(e) {
      // A folder that can't be made fails in the same way for every width.
      report.failures.push_unique(Failure { problem: :not_saved, message: "{e}" })
      continue
    }

    report.lines.push("{name}: {size}, {crossings.with_noun("crossing", "crossings")}")
  }
}

fn draw_alone(map: cli.File, options: Options, edit has_folder: Bool, edit report: Report) {
  network = read_map(map)
  add_warnings(map, network, options, edit report)
  ordering = order.choose(network)
  save_pictures(map, ordering.crossings, options, edit has_folder, edit report, style => {
    drawing.draw(network, ordering.lanes, style)
  })
}

fn Compared.draw(self, index: Int, options: Options, edit has_folder: Bool, edit report: Report) {
  member = match @members[index] {
    :refused(failure) => fail failure
    :accepted(position) => position
  }

  map = options.maps[index]
  Comparison { networks, orderings, .. } = @comparison
  add_warnings(map, networks[member], options, edit report)
  save_pictures(map, orderings[member].crossings, options, edit has_folder, edit report, style => {
    @comparison.draw(member, style)
  })

  if member == 0 { return }
  for change in changes.describe(networks[0], networks[member]) {
    report.lines.push("{map}: {change}")
  }
}

// Draws maps until there are none left, or it's canceled. One bad proposal doesn't stop the others.
fn draw_maps(options: Options, compared: Compared?) {
  var has_folder = false
  while Batch.next_map() is some(index) {
    var report = Report {}
    {
      match compared {
        some(all) => all.draw(index, options, edit has_folder, edit report)
        none => draw_alone(options.maps[index], options, edit has_folder, edit report)
      }
    } catch e {
      if e is Failure(failure) { report.failures.push(failure) }
    }

    if tasks.is_canceled() { return }
    Batch.finish(index, report)
  }
}

fn draw_on_all_cores(options: Options, compared: Compared?) {
  core_count = min(min(cores.count(), cores.most_threads), options.maps.size)
  cores.each(core_count, _ => {
    with Easel = Semaphore.new(1) {
      tasks.each_index(maps_in_hand, _ => draw_maps(options, compared))
    }
  })
}

fn main() -> u8 {
  options = cli.read<Options>("ribbons") catch e { return cli.report(e) }
  if Set.of(options.maps.map(map => stem(map))).size < options.maps.size {
    return cli.report(cli.invalid("ribbons", "two maps have one name, so their pictures would too"))
  }

  // Nothing is being saved yet, so a signal may simply end this part.
  var compared: Compared? = none
  if options.compare {
    compared = compare(options) catch NoBase { failures } {
      return failures.map(failure => failure.report()).max() else panic("the base failed")
    }
  }

  with Batch = Dispatcher { reports: List.filled(options.maps.size, none) } {
    // A signal or a closed pipe cancels the saves, which then remove their unfinished files.
    (_, received) =
      sockets.until_signal([:int, :term, :hup], 5s, () => draw_on_all_cores(options, compared))
    if received is some(signal) { Signals.exit_with_signal(signal) }
    Batch.exit_code()
  }
}
