// The command: it reads each map, orders its routes once, and saves a picture at each width. To
// compare maps, it first reads them all and finds their frames.
import cli
import cores
import io
import semaphore { Semaphore }
import sockets
import system
import tasks
import ./bundles { Width }
import ./changes
import ./comparison { Comparison }
import ./drawing { Style }
import ./map_file
import ./network { Network }
import ./order { Ordering }
import ./png
import ./raster { Picture }
import ./scene { TooLarge }

const default_width = 8

// A core has this many maps in hand, so that it can work on one while the other waits for the disk.
// They take turns at its easel, since a picture needs far more memory than a map.
const maps_in_hand = 2
shared port Easel = Semaphore

fn at_easel<R: Any, E>(work: fn() -> R fails E) -> R fails E | tasks.CancelReason {
  semaphore.with_permit(Easel, () => work())
}

fn stop_if_canceled() {
  if tasks.is_canceled() { fail tasks.CancelReason.shutdown }
}

type Spacing = Int where 0 <= it <= png.max_side
type Maps = List<cli.File> where it.size > 0

// Draws transit routes as parallel ribbons. For each MAP and each width, it saves a picture such as
// city-8.png, and prints its size and the number of crossings.
data Options {
  maps: Maps,
  out: cli.File?,        // the folder for the pictures (default: the current one)
  widths: List<Width>,   // a ribbon's width (default: 8)
  spacing: Spacing = 0,  // make a step of the grid at least this many ribbons wide
  no_text: Bool,         // leave out all text
  compare: Bool,         // draw all the maps in one frame, and say how each differs from the first
} where not compare or maps.size > 1, "--compare needs a base map and at least one proposal"

Options is cli.Cli {
  maps as "MAP", out as "-o --out FOLDER", widths as "-w --width PIXELS"
}

// One for each width.
fn Options.styles(self) -> List<Style> {
  widths: List<Width> = if @widths.is_empty() { [default_width] } else { @widths }
  widths.map(width => Style { width, spacing: @spacing, has_text: not @no_text })
}

table Cause | exit_code: u8 {
  bad_map   | 1
  bad_input | 2
  not_saved | 3
}

data Failure { cause: Cause, message: Text }

// Prints it, and returns its exit code.
fn Failure.report(self) -> u8 {
  io.report(@cause.exit_code, "ribbons: {system.unquoted_line(@message)}")
}

// The name of a map's file, without its folder or its extension.
fn stem(map: cli.File) -> Text {
  path = "{map}"
  (whole, last) = path.cut_last('/')
  (last else whole).cut_last('.').0
}

// What there is to say about a map.
data Report { warnings: List<Text> = [], lines: List<Text> = [], failures: List<Failure> = [] }

// A folder that can't be made fails in the same way for every width, so that's only said once.
fn Report.add_failure(edit self, take failure: Failure) {
  if failure.cause == :not_saved and @failures.has(failure) { return }
  @failures.push(failure)
}

// Hands out the maps, which are drawn side by side, and prints their reports in order.
type Dispatcher {
  reports: List<Report?>,  // for each map, from when it's drawn until it's printed
  started: Int = 0,
  finished: Int = 0,
  printed: Int = 0,
  worst: u8 = 0,
}

locked port Batch = Dispatcher { next_map, unfinished, finish, exit_code }

fn Dispatcher.next_map(edit self) -> Int? {
  if @started == @reports.size { return none }
  @started += 1
  @started - 1
}

fn Dispatcher.unfinished(self) -> Int { @reports.size - @finished }

fn Dispatcher.finish(edit self, map: Int, take drawn: Report) {
  @reports[map] = drawn
  @finished += 1
  while @printed < @reports.size and @reports[@printed].take() is some(report) {
    @printed += 1
    for warning in report.warnings { io.print_error(warning) }
    for line in report.lines { Console.print(line) }
    _ = Stdout.flush()  // Each core has its own buffer. Lost output is reported at the exit.
    for failure in report.failures { @worst = max(@worst, failure.report()) }
  }
}

fn Dispatcher.exit_code(self) -> u8 { @worst }

fn read_map(map: cli.File) -> Network {
  file = io.read(map.path()) catch e { fail Failure { cause: :bad_input, message: "{e}" } }
  map_file.parse(file) catch e {
    fail Failure { cause: :bad_map, message: "{map}:{e.line}: {e.message}" }
  }
}

type Outcome<T> = refused(Failure) | accepted(T)

fn Outcome.failure(self) -> Failure? {
  if self is :refused(failure) { failure } else { none }
}

// For each map that was named and accepted, `members` has its position in the comparison.
data Compared { members: List<Outcome<Int>>, comparison: Comparison }

// The base failed, and so perhaps did some proposals.
data NoBase { failures: List<Failure> }

fn try_to_read(map: cli.File) -> Outcome<Network> {
  :accepted(read_map(map) catch failure { return :refused(failure) })
}

fn compare(options: Options) -> Compared fails NoBase {
  var members = List<Outcome<Int>>(), networks = List<Network>()
  for outcome in take cores.map(options.maps, map => try_to_read(map)) {
    match take outcome {
      :refused(failure) => members.push(:refused(failure))
      :accepted(network) => {
        members.push(:accepted(networks.size))
        networks.push(network)
      }
    }
  }

  if members[0] is :refused(_) {
    fail NoBase { failures: members.filter_map(member => member.failure()) }
  }

  Compared { members, comparison: Comparison(networks, options.styles()) }
}

fn warnings_about(map: cli.File, network: Network, options: Options) -> List<Text> {
  var warnings = List<Text>()
  missing = drawing.missing_characters(network)
  if not options.no_text and not missing.is_empty() {
    listed = missing.map(char => "{char}").join(" ")
    warnings.push("ribbons: {map}: warning: the font lacks these characters: {listed}")
  }

  for route, pieces in network.piece_counts() {
    if pieces == 1 { continue }
    name = network.routes[route].name
    warnings.push("ribbons: {map}: warning: route {name} is in {pieces} pieces")
  }

  warnings
}

fn save_png(path: Path, take picture: Picture) {
  // Only the last few maps leave any core idle, to help with their strips.
  at_once = if Batch.unfinished() < cores.count() { 2 * cores.count() } else { 1 }
  stop_if_canceled()

  // The picture is dropped before the file is synced, when the core goes on to another map.
  var unsaved: Picture? = picture
  io.save_with(path, add => {
    drawn = unsaved.take() else panic("it's saved once")
    at_easel(() => drawn.write_png(at_once, piece => {
      add(piece)
      _ = tasks.yield_now()  // The other map may be ready to finish its save.
      stop_if_canceled()
    }))
  })
}

// One of the tasks that draw the maps. It only makes the folder once it has a picture to save.
type Worker { options: read Options, has_folder: Bool = false }

fn Worker.save(edit self, name: Str, take picture: Picture) {
  folder: Path = @options.out?.path() else "."
  stop_if_canceled()
  if not @has_folder { io.make_folders(folder) }
  @has_folder = true
  save_png("{folder}/{name}", picture)
}

// Draws and saves a map at one width, and returns the line to print about it.
fn Worker.make_picture(
  edit self,
  map: cli.File,
  crossings: Int,
  style: Style,
  draw: fn(Style) -> Picture fails TooLarge,
) -> Text {
  width = style.width
  picture = at_easel(() => draw(style)) catch TooLarge(_) {
    message = "{map}: at width {width}, a side would be over {png.max_side.with_commas()} pixels"
    fail Failure { cause: :bad_map, message }
  }

  (name, size) = ("{stem(map)}-{width}.png", "{picture.width} x {picture.height}")
  @save(name, picture) catch io.Error(e) { fail Failure { cause: :not_saved, message: "{e}" } }
  "{name}: {size}, {crossings.with_noun("crossing", "crossings")}"
}

// One width that fails doesn't stop the others.
fn Worker.draw_map(
  edit self,
  map: cli.File,
  network: Network,
  crossings: Int,
  draw: fn(Style) -> Picture fails TooLarge,
) -> Report {
  var report = Report { warnings: warnings_about(map, network, @options) }
  for style in @options.styles() {
    report.lines.push(@make_picture(map, crossings, style, draw)) catch Failure(failure) {
      report.add_failure(failure)
    }
  }

  report
}

fn Worker.draw_alone(edit self, map: cli.File) -> Report {
  network = read_map(map) catch failure { return Report { failures: [failure] } }
  Ordering { lanes, crossings } = order.choose(network)
  @draw_map(map, network, crossings, style => drawing.draw(network, lanes, style))
}

fn Worker.draw_compared(
  edit self,
  map: cli.File,
  comparison: Comparison,
  outcome: Outcome<Int>,
) -> Report {
  member = match outcome {
    :refused(failure) => return Report { failures: [failure] }
    :accepted(position) => position
  }

  Comparison { networks, orderings, .. } = comparison
  var report = @draw_map(map, networks[member], orderings[member].crossings, style => {
    comparison.draw(member, style)
  })

  if member == 0 { return report }
  for change in changes.describe(networks[0], networks[member]) {
    report.lines.push("{map}: {change}")
  }

  report
}

// Draws maps until there are none left, or it's canceled. One bad proposal doesn't stop the others.
fn draw_maps(options: Options, compared: Compared?) {
  var worker = Worker { options }
  while Batch.next_map() is some(index) {
    map = options.maps[index]
    report = match compared {
      some(all) => worker.draw_compared(map, all.comparison, all.members[index])
      none => worker.draw_alone(map)
    } catch tasks.CancelReason(_) {
      return
    }

    if tasks.is_canceled() { return }
    Batch.finish(index, report)
  }
}

fn draw_on_all_cores(options: Options, compared: Compared?) {
  core_count = min(min(cores.count(), cores.most_threads), options.maps.size)
  cores.each(core_count, _ => {
    with Easel = Semaphore.new(1) {
      tasks.each_index(maps_in_hand, _ => draw_maps(options, compared))
    }
  })
}

fn main() -> u8 {
  options = cli.read<Options>("ribbons") catch e { return cli.report(e) }
  if Set.of(options.maps.map(map => stem(map))).size < options.maps.size {
    return cli.report(cli.invalid("ribbons", "two maps have one name, so their pictures would too"))
  }

  // Nothing is being saved yet, so a signal may simply end this part.
  var compared: Compared? = none
  if options.compare {
    compared = compare(options) catch NoBase { failures } {
      return failures.map(failure => failure.report()).max() else panic("the base failed")
    }
  }

  with Batch = Dispatcher { reports: List.filled(options.maps.size, none) } {
    // A signal or a closed pipe cancels the saves, which then remove their unfinished files.
    (_, received) =
      sockets.until_signal([:int, :term, :hup], 5s, () => draw_on_all_cores(options, compared))
    if received is some(signal) { Signals.exit_with_signal(signal) }
    Batch.exit_code()
  }
}
