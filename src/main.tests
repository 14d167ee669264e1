// These tests run the real main on a simulated machine, to see what it saves and reports. Those in
// command_*.tests do the same for other subjects.
import server/scenarios {
  CommandResult, check_all_or_nothing, read_file_bytes, run_command, write_file,
}
import ./png_reader { Image }

const line = "station a 0 0\nstation b 1 0\ncorridor a b\nroute 1 #ff0000 a b\n"
pub const today = "station a 0 0\nstation b 2 0\ncorridor a b\nroute 1 #e4002b a b\n"

pub const red: u32 = 0xe4_002b
pub const blue: u32 = 0x00_72ce
pub const green: u32 = 0x00_965e

pub fn with_tool(scene: fn()) {
  scenarios.run(
    main,
    autostart: false,
    files: [
      ("line.map", line),
      ("line.txt", line),
      ("long.map", line.replace("1 0", "90 0")),
      ("tall.map", line.replace("1 0", "0 2")),
      ("tokyo.map", "title 東京 東\n{line}"),
      ("bad.map", "\nroad a b\n"),
      ("white.map", "{line}route 2 #ffffff a b\n"),
      ("pale.map", "{line}route 2 #F0f0F0 a b\n"),
      ("ice.map", "{line.replace("1 0", "2 0")}route 2 #efffff a b\n"),
      (
        "far.map",
        "point a -2147483648 0\npoint b 2147483647 0\npoint c 0 0\npoint d 1 0\ncorridor a b\nroute 1 #ff0000 a b\n",
      ),
    ],
    scene,
  )
}

pub fn image_at(name: Str) -> Image {
  png_reader.decode(read_file_bytes(name) else panic("{name} wasn't saved"))
}

// What the command should print about a picture that it saved.
fn summary(folder: Str, name: Str) -> Text {
  image = image_at(folder + name)
  expect image.pixels.has(0xff_0000)
  "{name}: {image.width} x {image.height}, 0 crossings\n"
}

pub fn too_large(map: Str, width: Int) -> Text {
  "ribbons: {map}: at width {width}, a side would be over 1,000,000 pixels\n"
}

test "the command saves a picture for each width, and describes it" with scenarios {
  with_tool(() => {
    expect run_command("line.map") == CommandResult { stdout: summary("", "line-8.png") }
    expect run_command("./line.map -o new/maps -w 2 -w 5") == CommandResult {
      stdout: summary("new/maps/", "line-2.png") + summary("new/maps/", "line-5.png"),
    }
  })
}

test "a map from Windows, with its lines in another order, has the same pixels" with scenarios {
  places = """
    title Harbor Lines
    station mill 0 0 Old Mill
    station market 2 0 Market
    point corner 4 0
    station pier 6 2 The Pier
    """
  corridor = "corridor mill corner pier"
  routes = "route 1 #e4002b mill market corner pier\nroute X #0072ce mill (market) corner pier"
  windows = "\u{feff}# From Windows, with the routes first.\n\n{routes}\n{corridor}\n{places}\n"
  with_tool(() => {
    write_file("harbor.map", "{places}\n{corridor}\n{routes}\n")
    write_file("windows.map", windows.replace("\n", "\r\n"))
    expect run_command("harbor.map windows.map -o new/maps") == CommandResult {
      stdout: "harbor-8.png: 338 x 231, 0 crossings\nwindows-8.png: 338 x 231, 0 crossings\n",
    }

    is_same = image_at("new/maps/harbor-8.png") == image_at("new/maps/windows-8.png")
    expect is_same
  })
}

test "a map with a mistake gets no picture, and doesn't stop the others" with scenarios {
  with_tool(() => {
    expect run_command("bad.map line.map") == CommandResult {
      exit_code: 1,
      stdout: summary("", "line-8.png"),
      stderr: "ribbons: bad.map:2: expected title, station, point, corridor, route or order, not road\n",
    }

    expect read_file_bytes("bad-8.png") is none
  })
}

test "the highest exit code among the maps wins, and the good one is still drawn" with scenarios {
  with_tool(() => {
    write_file("two.map", "{today}route 1 #0072ce b a\n")
    write_file("line.map", today)
    expect run_command("two.map gone.map line.map --no-text --spacing 10") == CommandResult {
      exit_code: 2,
      stdout: "line-8.png: 222 x 62, 0 crossings\n",
      stderr: "ribbons: two.map:5: route 1 already has another color\n"
        + "ribbons: \"gone.map\": no such file or folder\n",
    }
  })
}

test "a map with no routes names its last line" with scenarios {
  with_tool(() => {
    write_file("bare.map", "station a 0 0\nstation b 2 0\ncorridor a b\n")
    expect run_command("bare.map")
      == CommandResult { exit_code: 1, stderr: "ribbons: bare.map:3: the map has no routes\n" }
  })
}

test "a route that's too pale to see is a mistake" with scenarios {
  with_tool(() => {
    expect run_command("white.map") == CommandResult {
      exit_code: 1,
      stderr: "ribbons: white.map:5: #ffffff is too pale to see\n",
    }

    expect run_command("pale.map ice.map --no-text") == CommandResult {
      exit_code: 1,
      stdout: "ice-8.png: 92 x 73, 0 crossings\n",
      stderr: "ribbons: pale.map:5: #F0f0F0 is too pale to see\n",
    }

    expect read_file_bytes("white-8.png") is none and read_file_bytes("pale-8.png") is none
  })
}

test "maps that are drawn at the same time are reported in order" with scenarios {
  with_tool(() => {
    result = run_command("long.map bad.map tokyo.map x tall.map line.map -w 3 -w 2 -o new")
    names = ["long", "tokyo", "tall", "line"].flat_map(map => ["{map}-3.png", "{map}-2.png"].list())
    expect result.stdout == names.map(name => summary("new/", name)).join("")
    expect result.stderr.lines().map(message => message[9..12]) == ["bad", "tok", "\"x\""]
    expect result.exit_code == 2
  })
}

test "the command warns of characters that it can't draw" with scenarios {
  with_tool(() => {
    expect run_command("tokyo.map") == CommandResult {
      stdout: summary("", "tokyo-8.png"),
      stderr: "ribbons: tokyo.map: warning: the font lacks these characters: 東 京\n",
    }

    expect run_command("tokyo.map --no-text")
      == CommandResult { stdout: summary("", "tokyo-8.png") }
  })
}

test "the characters of a station that isn't drawn get no warning" with scenarios {
  with_tool(() => {
    write_file("tokyo.map", "title 東京 東\n{today}station z 5 5 西\n")
    expect run_command("tokyo.map") == CommandResult {
      stdout: "tokyo-8.png: 116 x 153, 0 crossings\n",
      stderr: "ribbons: tokyo.map: warning: the font lacks these characters: 東 京\n",
    }
  })
}

test "the command warns of a route in pieces, which a bridge doesn't join" with scenarios {
  with_tool(() => {
    write_file(
      "apart.map",
      """
        station a 0 0
        station b 2 0
        station c 4 0
        station d 6 0
        corridor a d
        route 7 #e4002b a b
        route 7 #e4002b c d
        """,
    )
    expect run_command("apart.map --no-text") == CommandResult {
      stdout: "apart-8.png: 152 x 62, 0 crossings\n",
      stderr: "ribbons: apart.map: warning: route 7 is in 2 pieces\n",
    }

    write_file(
      "bridge.map",
      """
        station w 0 1
        station e 2 1
        station n 1 0
        station s 1 2
        corridor w e
        corridor n s
        route X #0072ce w e
        route X #0072ce n s
        """,
    )
    expect run_command("bridge.map") == CommandResult {
      stdout: "bridge-8.png: 134 x 146, 0 crossings\n",
      stderr: "ribbons: bridge.map: warning: route X is in 2 pieces\n",
    }
  })
}

test "each warning comes once for the map, and the routes' in order" with scenarios {
  with_tool(() => {
    var text = "title 東\ncorridor p0 p5\n"
    for x in 0..6 { text.add("point p{x} {x} 0\n") }
    for (name, x) in [("Z", 0), ("M", 0), ("A", 0), ("A", 4), ("M", 1), ("Z", 4), ("Z", 2)] {
      text.add("route {name} #ff0000 p{x} p{x + 1}\n")
    }

    write_file("bits.map", text)
    expect run_command("bits.map -w 2 -w 3") == CommandResult {
      stdout: summary("", "bits-2.png") + summary("", "bits-3.png"),
      stderr: """
        ribbons: bits.map: warning: the font lacks these characters: 東
        ribbons: bits.map: warning: route Z is in 3 pieces
        ribbons: bits.map: warning: route A is in 2 pieces

        """,
    }
  })
}

test "a width that's too large doesn't lose the later ones" with scenarios {
  with_tool(() => {
    write_file(
      "wide.map",
      """
        station a 0 0
        station b 1 0
        station c 500 0
        corridor a c
        route 1 #e4002b a b c
        """,
    )
    expect run_command("wide.map -w 1000 -w 4 -w 900 -w 2 --no-text") == CommandResult {
      exit_code: 1,
      stdout: "wide-4.png: 7030 x 30, 0 crossings\nwide-2.png: 4016 x 16, 0 crossings\n",
      stderr: too_large("wide.map", 1000) + too_large("wide.map", 900),
    }
  })
}

test "a picture that can't be saved doesn't lose the later widths" with scenarios {
  with_tool(() => {
    write_file("line.map", today)
    write_file("line-4.png/kept", "in the way\n")
    result = run_command("line.map -w 4 -w 8 --no-text --spacing 10")
    expect (result.exit_code, result.stdout) == (3, "line-8.png: 222 x 62, 0 crossings\n")
    expect result.stderr.contains("line-4.png")
  })
}

// At the widths 2 and 3 it's saved, at 4 a folder is in the way, and at 1,000 it's too large.
test "whatever the order of the widths, each does what it would do alone" with scenarios {
  widths = List.filled_by(3, _ => each(2, 3, 4, 1000))
  if Set.of(widths).size < widths.size { return }
  with_tool(() => {
    command = "line.map --spacing 1000 --no-text -o"
    for folder in ["alone", "together"] { write_file("{folder}/line-4.png/kept", "") }
    alone = widths.map(width => run_command("{command} alone -w {width}"))
    expect alone.map(run => run.exit_code) == widths.map(width => match width {
      4 => 3
      1000 => 1
      else => 0
    })

    expect run_command("{command} together -w {widths.map(width => "{width}").join(" -w ")}")
      == CommandResult {
        exit_code: alone.map(run => run.exit_code).max() else panic("there are three"),
        stdout: alone.map(run => run.stdout).join(""),
        stderr: alone.map(run => run.stderr.replace("alone", "together")).join(""),
      }

    for width in widths.filter(width => width < 4) {
      saved = read_file_bytes("together/line-{width}.png")
      expect saved is not none and saved == read_file_bytes("alone/line-{width}.png")
    }
  })
}

test "nothing is saved if two maps have one name, or if any width is out of range" with scenarios {
  with_tool(() => {
    for folder in ["today", "plan"] { write_file("{folder}/city.map", today) }
    twins = run_command("today/city.map plan/city.map")
    expect (twins.exit_code, twins.stdout) == (2, "")
    expect twins.stderr.contains("two maps have one name")

    narrow = run_command("line.map -w 8 -w 1")
    expect (narrow.exit_code, narrow.stdout) == (2, "")
    expect read_file_bytes("city-8.png") is none and read_file_bytes("line-8.png") is none
  })
}

test "a huge map, a wrong argument and a failed save each have their exit code" with scenarios {
  with_tool(() => {
    expect run_command("far.map") == CommandResult {
      exit_code: 1,
      stderr: "ribbons: far.map: at width 8, a side would be over 1,000,000 pixels\n",
    }

    expect run_command("x")
      == CommandResult { exit_code: 2, stderr: "ribbons: \"x\": no such file or folder\n" }
    for arguments in ["", "line.map -w 1", "line.map -w 1001", "line.map line.txt"] {
      expect run_command(arguments).exit_code == 2
    }

    expect run_command("line.map -o line.txt").exit_code == 3
    expect run_command("line.map -o line.txt -w 2 -w 3") == run_command("line.map -o line.txt")
  })
}

test "whatever fails, no half-written picture is left" with scenarios {
  with_tool(() => check_all_or_nothing("line.map -w 2"))
}
