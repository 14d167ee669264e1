// These tests run the real main on a simulated machine, to see what it saves and reports. Those in
// command_*.tests do the same for other subjects.
import server/scenarios {
  CommandResult, check_all_or_nothing, read_file_bytes, run_command, write_file,
}
import ./png_reader { Image }
import ./symbols

const line = "station a 0 0\nstation b 1 0\ncorridor a b\nroute 1 #ff0000 a b\n"
pub const today = "station a 0 0\nstation b 2 0\ncorridor a b\nroute 1 #e4002b a b\n"

pub const red: u32 = 0xe4_002b
pub const blue: u32 = 0x00_72ce
pub const green: u32 = 0x00_965e

pub fn with_tool(scene: fn()) {
  scenarios.run(
    main,
    autostart: false,
    files: [
      ("line.map", line),
      ("line.txt", line),
      ("long.map", line.replace("1 0", "90 0")),
      ("tall.map", line.replace("1 0", "0 2")),
      ("tokyo.map", "title 東京 東\n{line}"),
      ("bad.map", "\nroad a b\n"),
      ("white.map", "{line}route 2 #ffffff a b\n"),
      ("pale.map", "{line}route 2 #F0f0F0 a b\n"),
      ("ice.map", "{line.replace("1 0", "2 0")}route 2 #efffff a b\n"),
      (
        "far.map",
        "point a -2147483648 0\npoint b 2147483647 0\npoint c 0 0\npoint d 1 0\ncorridor a b\nroute 1 #ff0000 a b\n",
      ),
    ],
    scene,
  )
}

pub fn image_at(name: Str) -> Image {
  png_reader.decode(read_file_bytes(name) else panic("{name} wasn't saved"))
}

// What the command should print about a picture that it saved.
fn summary(folder: Str, name: Str) -> Text {
  image = image_at(folder + name)
  expect image.pixels.has(0xff_0000)
  "{name}: {image.width} x {image.height}, 0 crossings\n"
}

pub fn too_large(map: Str, width: Int) -> Text {
  "ribbons: {map}: at width {width}, a side would be over 1,000,000 pixels\n"
}

test "it saves a picture for each width, and describes it" with scenarios {
  with_tool(() => {
    expect run_command("line.map") == CommandResult { stdout: summary("", "line-8.png") }
    expect run_command("./line.map -o new/maps -w 2 -w 5") == CommandResult {
      stdout: summary("new/maps/", "line-2.png") + summary("new/maps/", "line-5.png"),
    }
  })
}

test "a map from Windows, with its lines in another order, has the same pixels" with scenarios {
  places = """
    title Harbor Lines
    station mill 0 0 Old Mill
    station market 2 0 Market
    point corner 4 0
    station pier 6 2 The Pier
    """
  corridor = "corridor mill corner pier"
  routes = "route 1 #e4002b mill market corner pier\nroute X #0072ce mill (market) corner pier"
  windows = "\u{feff}# From Windows, with the routes first.\n\n{routes}\n{corridor}\n{places}\n"
  with_tool(() => {
    write_file("harbor.map", "{places}\n{corridor}\n{routes}\n")
    write_file("windows.map", windows.replace("\n", "\r\n"))
    expect run_command("harbor.map windows.map -o new/maps") == CommandResult {
      stdout: "harbor-8.png: 338 x 231, 0 crossings\nwindows-8.png: 338 x 231, 0 crossings\n",
    }

    is_same = image_at("new/maps/harbor-8.png") == image_at("new/maps/windows-8.png")
    expect is_same
  })
}

test "a map with a mistake gets no picture, and doesn't stop the others" with scenarios {
  with_tool(() => {
    expect run_command("bad.map line.map") == CommandResult {
      exit_code: 1,
      stdout: summary("", "line-8.png"),
      stderr: "ribbons: bad.map:2: expected title, station, point, corridor, route or order, not road\n",
    }

    expect read_file_bytes("bad-8.png") is none
  })
}

test "the highest exit code among the maps wins, and the good one is still drawn" with scenarios {
  with_tool(() => {
    write_file("two.map", "{today}route 1 #0072ce b a\n")
    write_file("line.map", today)
    expect run_command("two.map gone.map line.map --no-text --spacing 10") == CommandResult {
      exit_code: 2,
      stdout: "line-8.png: 222 x 62, 0 crossings\n",
      stderr: "ribbons: two.map:5: route 1 already has another color\n"
        + "ribbons: \"gone.map\": no such file or folder\n",
    }
  })
}

test "a map with no routes names its last line" with scenarios {
  with_tool(() => {
    write_file("bare.map", "station a 0 0\nstation b 2 0\ncorridor a b\n")
    expect run_command("bare.map")
      == CommandResult { exit_code: 1, stderr: "ribbons: bare.map:3: the map has no routes\n" }
  })
}

test "a route that's too pale to see is a mistake" with scenarios {
  with_tool(() => {
    expect run_command("white.map") == CommandResult {
      exit_code: 1,
      stderr: "ribbons: white.map:5: #ffffff is too pale to see\n",
    }

    expect run_command("pale.map ice.map --no-text") == CommandResult {
      exit_code: 1,
      stdout: "ice-8.png: 92 x 73, 0 crossings\n",
      stderr: "ribbons: pale.map:5: #F0f0F0 is too pale to see\n",
    }

    expect read_file_bytes("white-8.png") is none and read_file_bytes("pale-8.png") is none
  })
}

test "a long name wraps to fit in its block" with scenarios {
  with_tool(() => {
    write_file(
      "block.map",
      """
        point nw 0 0
        point n 1 0
        point ne 2 0
        point w 0 1
        station c 1 1 University Hospital and Medical Center
        point e 2 1
        point sw 0 2
        point s 1 2
        point se 2 2
        corridor nw ne se sw nw
        corridor w e
        corridor n s
        route Ring #f2a900 nw ne se sw nw
        route 1 #e4002b w c e
        route 2 #0072ce n c s
        """,
    )
    expect run_command("block.map --spacing 28")
      == CommandResult { stdout: "block-8.png: 510 x 552, 1 crossing\n" }
  })
}

test "sixteen characters and an accent stay on one line, and so does one long word" with scenarios {
  with_tool(() => {
    rest = "station b 0 2 Birch\ncorridor a b\nroute 1 #e4002b a b\n"
    write_file("sixteen.map", "station a 0 0 Ope\u{301}ra and Market\n{rest}")
    write_file("word.map", "station a 0 0 Saint-Germain-des-Pres\n{rest}")
    expect run_command("sixteen.map word.map") == CommandResult {
      stdout: "sixteen-8.png: 210 x 132, 0 crossings\nword-8.png: 264 x 131, 0 crossings\n",
    }
  })
}

test "maps that are drawn at the same time are reported in order" with scenarios {
  with_tool(() => {
    result = run_command("long.map bad.map tokyo.map x tall.map line.map -w 3 -w 2 -o new")
    names = ["long", "tokyo", "tall", "line"].flat_map(map => ["{map}-3.png", "{map}-2.png"].list())
    expect result.stdout == names.map(name => summary("new/", name)).join("")
    expect result.stderr.lines().map(message => message[9..12]) == ["bad", "tok", "\"x\""]
    expect result.exit_code == 2
  })
}

test "it warns of characters that it can't draw" with scenarios {
  with_tool(() => {
    expect run_command("tokyo.map") == CommandResult {
      stdout: summary("", "tokyo-8.png"),
      stderr: "ribbons: tokyo.map: warning: the font lacks these characters: 東 京\n",
    }

    expect run_command("tokyo.map --no-text")
      == CommandResult { stdout: summary("", "tokyo-8.png") }
  })
}

test "it doesn't warn of the characters of a station that isn't drawn" with scenarios {
  with_tool(() => {
    write_file("tokyo.map", "title 東京 東\n{today}station z 5 5 西\n")
    expect run_command("tokyo.map") == CommandResult {
      stdout: "tokyo-8.png: 116 x 153, 0 crossings\n",
      stderr: "ribbons: tokyo.map: warning: the font lacks these characters: 東 京\n",
    }
  })
}

test "it warns of a route in pieces, which a bridge doesn't join" with scenarios {
  with_tool(() => {
    write_file(
      "apart.map",
      """
        station a 0 0
        station b 2 0
        station c 4 0
        station d 6 0
        corridor a d
        route 7 #e4002b a b
        route 7 #e4002b c d
        """,
    )
    expect run_command("apart.map --no-text") == CommandResult {
      stdout: "apart-8.png: 152 x 62, 0 crossings\n",
      stderr: "ribbons: apart.map: warning: route 7 is in 2 pieces\n",
    }

    write_file(
      "bridge.map",
      """
        station w 0 1
        station e 2 1
        station n 1 0
        station s 1 2
        corridor w e
        corridor n s
        route X #0072ce w e
        route X #0072ce n s
        """,
    )
    expect run_command("bridge.map") == CommandResult {
      stdout: "bridge-8.png: 134 x 146, 0 crossings\n",
      stderr: "ribbons: bridge.map: warning: route X is in 2 pieces\n",
    }
  })
}

test "each warning comes once for the map, and the routes' in order" with scenarios {
  with_tool(() => {
    var text = "title 東\ncorridor p0 p5\n"
    for x in 0..6 { text.add("point p{x} {x} 0\n") }
    for (name, x) in [("Z", 0), ("M", 0), ("A", 0), ("A", 4), ("M", 1), ("Z", 4), ("Z", 2)] {
      text.add("route {name} #ff0000 p{x} p{x + 1}\n")
    }

    write_file("bits.map", text)
    expect run_command("bits.map -w 2 -w 3") == CommandResult {
      stdout: summary("", "bits-2.png") + summary("", "bits-3.png"),
      stderr: """
        ribbons: bits.map: warning: the font lacks these characters: 東
        ribbons: bits.map: warning: route Z is in 3 pieces
        ribbons: bits.map: warning: route A is in 2 pieces

        """,
    }
  })
}

test "a width that's too large doesn't lose the later ones" with scenarios {
  with_tool(() => {
    write_file(
      "wide.map",
      """
        station a 0 0
        station b 1 0
        station c 500 0
        corridor a c
        route 1 #e4002b a b c
        """,
    )
    expect run_command("wide.map -w 1000 -w 4 -w 900 -w 2 --no-text") == CommandResult {
      exit_code: 1,
      stdout: "wide-4.png: 7030 x 30, 0 crossings\nwide-2.png: 4016 x 16, 0 crossings\n",
      stderr: too_large("wide.map", 1000) + too_large("wide.map", 900),
    }
  })
}

test "a picture that can't be saved doesn't lose the later widths" with scenarios {
  with_tool(() => {
    write_file("line.map", today)
    write_file("line-4.png/kept", "in the way\n")
    result = run_command("line.map -w 4 -w 8 --no-text --spacing 10")
    expect (result.exit_code, result.stdout) == (3, "line-8.png: 222 x 62, 0 crossings\n")
    expect result.stderr.contains("line-4.png")
  })
}

// At the widths 2 and 3 it's saved, at 4 a folder is in the way, and at 1,000 it's too large.
test "whatever the order of the widths, each does what it would do alone" with scenarios {
  widths = List.filled_by(3, _ => each(2, 3, 4, 1000))
  if Set.of(widths).size < widths.size { return }
  with_tool(() => {
    command = "line.map --spacing 1000 --no-text -o"
    for folder in ["alone", "together"] { write_file("{folder}/line-4.png/kept", "") }
    alone = widths.map(width => run_command("{command} alone -w {width}"))
    expect alone.map(run => run.exit_code) == widths.map(width => match width {
      4 => 3
      1000 => 1
      else => 0
    })

    expect run_command("{command} together -w {widths.map(width => "{width}").join(" -w ")}")
      == CommandResult {
        exit_code: alone.map(run => run.exit_code).max() else panic("there are three"),
        stdout: alone.map(run => run.stdout).join(""),
        stderr: alone.map(run => run.stderr.replace("alone", "together")).join(""),
      }

    for width in widths.filter(width => width < 4) {
      saved = read_file_bytes("together/line-{width}.png")
      expect saved is not none and saved == read_file_bytes("alone/line-{width}.png")
    }
  })
}

test "nothing is saved if two maps have one name, or if any width is out of range" with scenarios {
  with_tool(() => {
    for folder in ["today", "plan"] { write_file("{folder}/city.map", today) }
    twins = run_command("today/city.map plan/city.map")
    expect (twins.exit_code, twins.stdout) == (2, "")
    expect twins.stderr.contains("two maps have one name")

    narrow = run_command("line.map -w 8 -w 1")
    expect (narrow.exit_code, narrow.stdout) == (2, "")
    expect read_file_bytes("city-8.png") is none and read_file_bytes("line-8.png") is none
  })
}

test "each other failure has its exit code" with scenarios {
  with_tool(() => {
    expect run_command("far.map") == CommandResult {
      exit_code: 1,
      stderr: "ribbons: far.map: at width 8, a side would be over 1,000,000 pixels\n",
    }

    expect run_command("x")
      == CommandResult { exit_code: 2, stderr: "ribbons: \"x\": no such file or folder\n" }
    for arguments in ["", "line.map -w 1", "line.map -w 1001", "line.map line.txt"] {
      expect run_command(arguments).exit_code == 2
    }

    expect run_command("line.map -o line.txt").exit_code == 3
    expect run_command("line.map -o line.txt -w 2 -w 3") == run_command("line.map -o line.txt")
  })
}

test "whatever fails, no half-written picture is left" with scenarios {
  with_tool(() => check_all_or_nothing("line.map -w 2"))
}

test "two branches at one fork are drawn as if their turns were written out" with scenarios {
  (other, crossings) =
    each(("", "0 crossings"), ("station g 0 0\ncorridor g p\nroute 2 #0072ce g p e", "1 crossing"))

  places = "station w 0 1\nstation e 2 1\nstation n 1 0\nstation f 2 2\npoint p 1 1"
  junction = "{places}\ncorridor w e\ncorridor n p f"
  route = "route 1 #e4002b"
  fork = "{junction}\n{route} w p\n{route} e p n\n{route} f p\n{other}"
  written = "{junction}\n{route} w p e\n{route} e p n\n{route} f p w\n{other}"
  mirror = fork.replace("w 0", "w 2").replace("e 2", "e 0").replace("f 2", "f 0")
  with_tool(() => {
    write_file("fork.map", fork)
    write_file("mirror.map", mirror.replace("g 0", "g 2"))
    write_file("written.map", written)
    expect run_command("fork.map mirror.map written.map --no-text --spacing 14") == CommandResult {
      stdout: """
        fork-8.png: 286 x 285, {crossings}
        mirror-8.png: 286 x 286, {crossings}
        written-8.png: 286 x 285, {crossings}

        """,
    }

    is_same = image_at("fork-8.png") == image_at("written-8.png")
    expect is_same
  })
}

test "a crossing at a fork counts for each branch, and a route's two ways get no warning"
    with scenarios {
  street = "point p 1 1\nstation w 0 1\nstation e 2 1\ncorridor w e"
  fork = """
    {street}
    station se 2 2
    station nw 0 0
    station sw 0 2
    corridor nw se
    corridor p sw
    route 1 #e4002b w p e
    route 1 #e4002b w p se
    route 2 #0072ce nw p sw
    """
  ways = """
    {street}
    station n 1 0
    station s 1 2
    corridor n s
    route 1 #e4002b w p n
    route 1 #e4002b e p s
    """
  with_tool(() => {
    write_file("fork.map", fork)
    write_file("ways.map", ways)
    expect run_command("fork.map ways.map --no-text --spacing 10") == CommandResult {
      stdout: "fork-8.png: 222 x 222, 2 crossings\nways-8.png: 222 x 222, 0 crossings\n",
    }
  })
}

test "a station and a corridor that no route uses change no pixel" with scenarios {
  ring = """
    station a 0 0
    station b 2 0
    station c 2 2
    station d 0 2
    corridor a b c d a
    route In #e4002b a b c d a
    route Out #0072ce a d (c) b a
    """
  with_tool(() => {
    write_file("loop.map", ring)
    write_file("spare.map", "{ring}\nstation z 9 0 Unserved\ncorridor b z\n")
    expect run_command("loop.map spare.map --no-text --spacing 10") == CommandResult {
      stdout: "loop-8.png: 233 x 233, 0 crossings\nspare-8.png: 233 x 233, 0 crossings\n",
    }

    is_same = image_at("loop-8.png") == image_at("spare-8.png")
    expect is_same
  })
}

// Whether a color goes along a row or a column in one piece.
fn is_whole(pixels: [u32], color: u32) -> Bool {
  pixels.chunks_by(each => each).filter(run => run[0] == color).size == 1
}

test "the ribbon on top at a crossing isn't cut by the one beneath" with scenarios {
  (width, printed) = each((8, ["286 x 286", "289 x 289"]), (32, ["1138 x 1138", "1152 x 1153"]))
  places = """
    point p 0 0
    station w -1 0
    station e 1 0
    station n 0 -1
    station s 0 1
    station nw -1 -1
    station sw -1 1
    """
  with_tool(() => {
    write_file(
      "cut.map",
      """
        {places}
        corridor w e
        corridor n s
        corridor nw p sw
        route 1 #e4002b w e
        route 2 #0072ce n s
        route 3 #f2a900 nw p sw
        """,
    )
    write_file(
      "bite.map",
      """
        {places}
        station ne 1 -1
        station se 1 1
        corridor w e
        corridor n s
        corridor nw se
        corridor ne sw
        route 1 #e4002b e p se
        route 2 #0072ce e p s
        route 3 #00965e se p n
        route 4 #f2a900 nw p ne
        """,
    )
    expect run_command("cut.map bite.map -w {width} --no-text --spacing 14") == CommandResult {
      stdout: "cut-{width}.png: {printed[0]}, 2 crossings\n"
        + "bite-{width}.png: {printed[1]}, 2 crossings\n",
    }

    (cut, bite) = (image_at("cut-{width}.png"), image_at("bite-{width}.png"))
    expect is_whole(List.filled_by(cut.width, x => cut.at(x, cut.height / 2)), red)
    expect is_whole(List.filled_by(bite.height, y => bite.at(cut.width / 2, y)), green)
  })
}

test "a station's neck is seen, whatever the order of the route lines" with scenarios {
  var routes: List<Str> = [
    "1 #e4002b w hub e", "2 #0072ce w hub", "3 #00965e hub e", "X #f2a900 n s",
  ]
  var text = """
    station hub 0 0 Central
    station w -1 0 West
    station e 1 0 East
    station n 0 -1 North
    station s 0 1 South
    corridor w e
    corridor n s
    """
  while not routes.is_empty() { text.add("\nroute {routes.remove(each(0..routes.size))}") }
  with_tool(() => {
    write_file("neck.map", text)
    expect run_command("neck.map -w 8 -w 16 --no-text --spacing 14") == CommandResult {
      stdout: "neck-8.png: 286 x 286, 1 crossing\nneck-16.png: 568 x 568, 1 crossing\n",
    }

    // Each of these columns is between route X and one of Central's marks.
    for width in [8, 16] {
      image = image_at("neck-{width}.png")
      columns = [image.width / 2 - width / 2 - 2, image.width / 2 + width / 2 + 1].map(x => {
        List.filled_by(6 * width, y => image.at(x, image.height / 2 - 3 * width + y))
      })

      expect columns.flatten().has(symbols.ink)
    }
  })
}

const streets = """
  station a 0 0 Airport
  station b 0 1 Bakery
  station c 0 2 Canal
  station d 1 0 Docks
  station e 1 1 Eastgate
  station f 1 2 Ferry
  station g 2 0 Gardens
  station h 2 1 Hospital
  station i 2 2 Island
  corridor a c
  corridor d f
  corridor g i
  route 1 #e4002b a b c
  route 2 #0072ce d e f
  route 3 #00965e g h i
  """

test "a name between two streets stands by its own station" with scenarios {
  with_tool(() => {
    write_file("streets.map", streets)
    expect run_command("streets.map -w 16 --spacing 20")
      == CommandResult { stdout: "streets-16.png: 887 x 844, 0 crossings\n" }
    expect run_command("streets.map -w 16").exit_code == 0

    // The streets are a step apart, and the first mark's middle is on row 62.
    image = image_at("streets-16.png")
    row = List.filled_by(image.width, x => image.at(x, 120))
    [first, second] = [red, blue].filter_map(color => row.find(color)) else panic("it's two")
    step = second - first
    (x, y) = (second + 8, 62 + step)

    // Eastgate's letters are what's inked around its mark, short of the next street and station.
    var own = F64.infinity(), hospital = F64.infinity()
    for down in -step / 2..step / 2 {
      for right in 16..step - 16 {
        if image.at(x + right, y + down) != symbols.ink { continue }
        own = min(own, F64(right * right + down * down).sqrt() - 12.0)
        hospital = min(hospital, F64((step - right) * (step - right) + down * down).sqrt() - 12.0)
      }
    }

    expect 2.0 * own <= hospital < F64(step)
  })
}
