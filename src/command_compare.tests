// The whole command, with --compare.
import server/scenarios { CommandResult, read_file_bytes, run_command, write_file }
import ./main { image_at, today, too_large, with_tool }

// Each run of rows that have a dash, from its first up to its last. A dash is at least three pixels
// of gray, unlike the edge of a letter.
fn dashed_rows(name: Str) -> List<(Int, Int)> {
  image = image_at(name)
  var runs = List<(Int, Int)>()
  for y, row in image.pixels.chunks(image.width).list() {
    if not row.chunks_by(color => color).any(run => run[0] == 0x99_9999 and run.size >= 3) {
      continue
    }

    if edit runs.last() is some(run) and run.1 == y - 1 { run.1 = y } else { runs.push((y, y)) }
  }

  runs
}

const west = "station a 0 0\nstation b 2 0\nstation w -3 0\ncorridor w b\nroute 1 #e4002b w a b\n"
const south = "station a 0 0\nstation b 2 0\nstation s 4 2\ncorridor a b s\nroute 1 #e4002b a b s\n"
const broken = "station a 0 0\nstation b 2 0\ncorridor a b\nroute 1 #e4002b a nowhere\n"

test "a map that's only written differently has no changes, and a new stop sets everyone's scale"
    with scenarios {
  with_tool(() => {
    write_file(
      "today.map",
      """
        station a 0 0
        station c 8 0
        corridor a c
        route 1 #e4002b a c
        route 2 #0072ce a c
        """,
    )
    write_file(
      "same.map",
      """
        title Rewritten
        station c 8 0 Cedar
        point p 4 0
        station u 2 0
        station a 0 0
        station z 9 9
        corridor c p a
        route 2 #00965e c (u) a
        route 1 #e4002b c p (u)
        route 1 #e4002b p a
        """,
    )
    write_file(
      "infill.map",
      """
        station a 0 0
        station b 1 0
        station c 8 0
        corridor a c
        route 1 #e4002b a b c
        route 2 #0072ce a b c
        """,
    )
    command = "--compare today.map same.map infill.map --no-text"
    expect run_command(command) == CommandResult {
      stdout: """
        today-8.png: 302 x 73, 0 crossings
        same-8.png: 302 x 73, 0 crossings
        same.map: no changes
        infill-8.png: 302 x 73, 0 crossings
        infill.map: route 1 gains stops: b
        infill.map: route 2 gains stops: b
        infill.map: stations opened: b

        """,
    }
  })
}

test "a street that loses its route is dashed, and the key says so" with scenarios {
  with_tool(() => {
    write_file(
      "today.map",
      """
        title Today
        station h 0 -2 Hill
        station i 4 -2 Inn
        station a 0 0 Alder
        station b 2 0 Birch
        station c 4 0 Cedar
        station d 2 2 Docks
        corridor h i
        corridor a c
        corridor b d
        route 1 #e4002b a b c
        route 2 #0072ce b d
        route 3 #00965e h i
        """,
    )
    write_file(
      "cut.map",
      """
        station h 0 -2 Hill
        station i 4 -2 Inn
        station a 0 0 Alder
        station b 2 0 Birch
        station c 4 0 Cedar
        corridor h i
        corridor a c
        route 1 #e4002b a b c
        route 3 #00965e h i
        """,
    )
    command = "--compare today.map cut.map --spacing 5"
    expect run_command(command) == CommandResult {
      stdout: """
        today-8.png: 319 x 340, 0 crossings
        cut-8.png: 319 x 340, 0 crossings
        cut.map: route 2 removed
        cut.map: stations closed: d

        """,
    }

    expect dashed_rows("today-8.png").is_empty()

    // Birch is above row 164, and Docks was 80 rows below it. The last dashes are the key's.
    expect dashed_rows("cut-8.png")
      == [(171, 173), (181, 190), (198, 208), (216, 225), (233, 243), (307, 310)]
  })
}

test "each width's frame holds all the proposals, whose changes are printed once" with scenarios {
  with_tool(() => {
    write_file("today.map", today)
    write_file("plans/west.map", west)
    write_file("plans/south.map", south)
    command = "--compare today.map plans/west.map plans/south.map --no-text --spacing 10 -w 8 -w 4"
    expect run_command(command) == CommandResult {
      stdout: """
        today-8.png: 622 x 221, 0 crossings
        today-4.png: 310 x 110, 0 crossings
        west-8.png: 622 x 221, 0 crossings
        west-4.png: 310 x 110, 0 crossings
        plans/west.map: route 1 rerouted
        plans/west.map: route 1 gains stops: w
        plans/west.map: stations opened: w
        south-8.png: 622 x 221, 0 crossings
        south-4.png: 310 x 110, 0 crossings
        plans/south.map: route 1 rerouted
        plans/south.map: route 1 gains stops: s
        plans/south.map: stations opened: s

        """,
    }
  })
}

test "changes come in the order of the routes, and ids as they're declared" with scenarios {
  with_tool(() => {
    write_file(
      "today.map",
      """
        station a 0 0
        station e 2 0
        station b 4 0
        station c 6 0
        station d 10 0
        corridor a d
        route 9 #e4002b a e b c d
        route 3 #0072ce a d
        """,
    )
    write_file(
      "plan.map",
      """
        station a 0 0
        station c 8 0
        station n 6 0
        station m 2 0
        station b 4 0
        station d 10 0
        corridor a d
        route X #00965e a d
        route 3 #0072ce a m c
        route 9 #e4002b a m (b) n c d
        """,
    )
    command = "--compare today.map plan.map --no-text"
    expect run_command(command) == CommandResult {
      stdout: """
        today-8.png: 212 x 84, 0 crossings
        plan-8.png: 212 x 84, 0 crossings
        plan.map: route 9 gains stops: n m
        plan.map: route 9 loses stops: e b
        plan.map: route 3 rerouted
        plan.map: route 3 gains stops: c m
        plan.map: route 3 loses stops: d
        plan.map: route X added
        plan.map: stations opened: n m
        plan.map: stations closed: e b
        plan.map: stations moved: c

        """,
    }
  })
}

test "a proposal that has a mistake or is too large is left out of the frame" with scenarios {
  with_tool(() => {
    write_file("today.map", today)
    write_file("broken.map", broken)
    write_file(
      "far.map",
      """
        station a 0 0
        station b 2 0
        station f 2000000000 0
        corridor a f
        route 1 #e4002b a b f
        """,
    )
    write_file("west.map", west)
    command = "--compare today.map broken.map far.map west.map --no-text --spacing 10"
    expect run_command(command) == CommandResult {
      exit_code: 1,
      stdout: """
        today-8.png: 462 x 62, 0 crossings
        far.map: route 1 rerouted
        far.map: route 1 gains stops: f
        far.map: stations opened: f
        west-8.png: 462 x 62, 0 crossings
        west.map: route 1 rerouted
        west.map: route 1 gains stops: w
        west.map: stations opened: w

        """,
      stderr: "ribbons: broken.map:4: there's no station or point called nowhere\n"
        + too_large("far.map", 8),
    }
  })
}

test "a frame that's too large loses that width for every map" with scenarios {
  with_tool(() => {
    write_file("here.map", "station a 0 0\nstation b 1 0\ncorridor a b\nroute 1 #e4002b a b\n")
    write_file(
      "there.map",
      "station a 5000 0\nstation b 5001 0\ncorridor a b\nroute 1 #e4002b a b\n",
    )
    command = "--compare here.map there.map --no-text -w 100 -w 2"
    expect run_command(command) == CommandResult {
      exit_code: 1,
      stdout: """
        here-2.png: 40024 x 16, 0 crossings
        there-2.png: 40024 x 16, 0 crossings
        there.map: route 1 rerouted
        there.map: stations moved: a b

        """,
      stderr: too_large("here.map", 100) + too_large("there.map", 100),
    }

    expect dashed_rows("here-2.png").is_empty() and dashed_rows("there-2.png") == [(7, 7)]
  })
}

test "if the base has a mistake, nothing is drawn or compared" with scenarios {
  with_tool(() => {
    write_file("today.map", broken)
    write_file("west.map", west)
    write_file("south.map", south)
    command = "--compare today.map west.map south.map"
    expect run_command(command) == CommandResult {
      exit_code: 1,
      stderr: "ribbons: today.map:4: there's no station or point called nowhere\n",
    }

    expect ["today", "west", "south"].all(map => read_file_bytes("{map}-8.png") is none)
  })
}

test "a comparison needs a proposal" with scenarios {
  with_tool(() => {
    write_file("today.map", today)
    result = run_command("--compare today.map")
    expect (result.exit_code, result.stdout) == (2, "") and result.stderr.contains("one proposal")
  })
}

test "a base that's too large loses that width for every map, but no changes" with scenarios {
  with_tool(() => {
    expect run_command("--compare far.map bad.map line.map") == CommandResult {
      exit_code: 1,
      stdout: "line.map: route 1 rerouted\nline.map: route 1 gains stops: a b\n"
        + "line.map: stations opened: a b\n",
      stderr: too_large("far.map", 8) + run_command("bad.map").stderr + too_large("line.map", 8),
    }
  })
}

test "a comparison reports bad maps, failed saves and warnings as they'd be alone" with scenarios {
  with_tool(() => {
    for maps in ["x line.map", "bad.map line.map x"] {
      expect run_command("--compare {maps}") == CommandResult { ..run_command(maps), stdout: "" }
    }

    for rest in ["x tokyo.map", "tokyo.map -o line.txt"] {
      (alone, compared) = (run_command("line.map {rest}"), run_command("--compare line.map {rest}"))
      expect (compared.exit_code, compared.stderr) == (alone.exit_code, alone.stderr)
      expect compared.stdout.ends_with("tokyo.map: no changes\n")
    }
  })
}
