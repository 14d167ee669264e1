// How the whole command draws forks, crossings, loops and necks.
import server/scenarios { CommandResult, run_command, write_file }
import ./main { green, image_at, red, with_tool }
import ./symbols

test "two branches at one fork are drawn as if their turns were written out" with scenarios {
  (other, crossings) =
    each(("", "0 crossings"), ("station g 0 0\ncorridor g p\nroute 2 #0072ce g p e", "1 crossing"))

  places = "station w 0 1\nstation e 2 1\nstation n 1 0\nstation f 2 2\npoint p 1 1"
  junction = "{places}\ncorridor w e\ncorridor n p f"
  route = "route 1 #e4002b"
  fork = "{junction}\n{route} w p\n{route} e p n\n{route} f p\n{other}"
  written = "{junction}\n{route} w p e\n{route} e p n\n{route} f p w\n{other}"
  mirror = fork.replace("w 0", "w 2").replace("e 2", "e 0").replace("f 2", "f 0")
  with_tool(() => {
    write_file("fork.map", fork)
    write_file("mirror.map", mirror.replace("g 0", "g 2"))
    write_file("written.map", written)
    expect run_command("fork.map mirror.map written.map --no-text --spacing 14") == CommandResult {
      stdout: """
        fork-8.png: 286 x 285, {crossings}
        mirror-8.png: 286 x 286, {crossings}
        written-8.png: 286 x 285, {crossings}

        """,
    }

    is_same = image_at("fork-8.png") == image_at("written-8.png")
    expect is_same
  })
}

test "a crossing at a fork counts for each branch, and a route's two ways get no warning"
    with scenarios {
  street = "point p 1 1\nstation w 0 1\nstation e 2 1\ncorridor w e"
  fork = """
    {street}
    station se 2 2
    station nw 0 0
    station sw 0 2
    corridor nw se
    corridor p sw
    route 1 #e4002b w p e
    route 1 #e4002b w p se
    route 2 #0072ce nw p sw
    """
  ways = """
    {street}
    station n 1 0
    station s 1 2
    corridor n s
    route 1 #e4002b w p n
    route 1 #e4002b e p s
    """
  with_tool(() => {
    write_file("fork.map", fork)
    write_file("ways.map", ways)
    expect run_command("fork.map ways.map --no-text --spacing 10") == CommandResult {
      stdout: "fork-8.png: 222 x 222, 2 crossings\nways-8.png: 222 x 222, 0 crossings\n",
    }
  })
}

test "a station and a corridor that no route uses change no pixel" with scenarios {
  ring = """
    station a 0 0
    station b 2 0
    station c 2 2
    station d 0 2
    corridor a b c d a
    route In #e4002b a b c d a
    route Out #0072ce a d (c) b a
    """
  with_tool(() => {
    write_file("loop.map", ring)
    write_file("spare.map", "{ring}\nstation z 9 0 Unserved\ncorridor b z\n")
    expect run_command("loop.map spare.map --no-text --spacing 10") == CommandResult {
      stdout: "loop-8.png: 233 x 233, 0 crossings\nspare-8.png: 233 x 233, 0 crossings\n",
    }

    is_same = image_at("loop-8.png") == image_at("spare-8.png")
    expect is_same
  })
}

// Whether a color goes along a row or a column in one piece.
fn is_whole(pixels: [u32], color: u32) -> Bool {
  pixels.chunks_by(each => each).filter(run => run[0] == color).size == 1
}

test "the ribbon on top at a crossing isn't cut by the one beneath" with scenarios {
  (width, printed) = each((8, ["286 x 286", "289 x 289"]), (32, ["1138 x 1138", "1152 x 1153"]))
  places = """
    point p 0 0
    station w -1 0
    station e 1 0
    station n 0 -1
    station s 0 1
    station nw -1 -1
    station sw -1 1
    """
  with_tool(() => {
    write_file(
      "cut.map",
      """
        {places}
        corridor w e
        corridor n s
        corridor nw p sw
        route 1 #e4002b w e
        route 2 #0072ce n s
        route 3 #f2a900 nw p sw
        """,
    )
    write_file(
      "bite.map",
      """
        {places}
        station ne 1 -1
        station se 1 1
        corridor w e
        corridor n s
        corridor nw se
        corridor ne sw
        route 1 #e4002b e p se
        route 2 #0072ce e p s
        route 3 #00965e se p n
        route 4 #f2a900 nw p ne
        """,
    )
    expect run_command("cut.map bite.map -w {width} --no-text --spacing 14") == CommandResult {
      stdout: "cut-{width}.png: {printed[0]}, 2 crossings\n"
        + "bite-{width}.png: {printed[1]}, 2 crossings\n",
    }

    (cut, bite) = (image_at("cut-{width}.png"), image_at("bite-{width}.png"))
    expect is_whole(List.filled_by(cut.width, x => cut.at(x, cut.height / 2)), red)
    expect is_whole(List.filled_by(bite.height, y => bite.at(cut.width / 2, y)), green)
  })
}

test "a station's neck is seen, whatever the order of the route lines" with scenarios {
  var routes: List<Str> = [
    "1 #e4002b w hub e", "2 #0072ce w hub", "3 #00965e hub e", "X #f2a900 n s",
  ]
  var text = """
    station hub 0 0 Central
    station w -1 0 West
    station e 1 0 East
    station n 0 -1 North
    station s 0 1 South
    corridor w e
    corridor n s
    """
  while not routes.is_empty() { text.add("\nroute {routes.remove(each(0..routes.size))}") }
  with_tool(() => {
    write_file("neck.map", text)
    expect run_command("neck.map -w 8 -w 16 --no-text --spacing 14") == CommandResult {
      stdout: "neck-8.png: 286 x 286, 1 crossing\nneck-16.png: 568 x 568, 1 crossing\n",
    }

    // Each of these columns is between route X and one of Central's marks.
    for width in [8, 16] {
      image = image_at("neck-{width}.png")
      columns = [image.width / 2 - width / 2 - 2, image.width / 2 + width / 2 + 1].map(x => {
        List.filled_by(6 * width, y => image.at(x, image.height / 2 - 3 * width + y))
      })

      expect columns.flatten().has(symbols.ink)
    }
  })
}
