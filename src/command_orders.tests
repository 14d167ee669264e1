// The whole command, on maps with order lines.
import server/scenarios { CommandResult, read_file_bytes, run_command, write_file }
import ./main { blue, green, image_at, red, with_tool }

const avenue = """
  station nw 0 0
  station sw 0 4
  point w 2 2
  station m 4 2
  point e 6 2
  station ne 8 0
  station se 8 4
  corridor nw w e ne
  corridor sw w
  corridor e se
  route 1 #e4002b nw w m e ne
  route 2 #0072ce sw w m e se
  """

// The routes' colors in one column of a picture, from north to south.
fn ribbons_at(name: Str, x: Int) -> List<u32> {
  image = image_at(name)
  var column = List.filled_by(image.height, y => image.at(x, y))
  column.dedup()
  column.filter(color => [red, blue, green].has(color))
}

fn draw_plan(text: Str) -> CommandResult {
  write_file("plan.map", text)
  run_command("plan.map --no-text --spacing 20")
}

test "an order line is obeyed even if it costs crossings" with scenarios {
  (added, crossings, colors) = each(
    ("", 0, [red, blue]),
    ("order w e 1 2", 0, [red, blue]),
    ("order e w 2 1", 0, [red, blue]),
    ("order w e 2 1", 2, [blue, red]),
    ("order e w 1 2", 2, [blue, red]),
  )

  with_tool(() => {
    expect draw_plan("{avenue}\n{added}")
      == CommandResult { stdout: "plan-8.png: 1341 x 702, {crossings} crossings\n" }
    for x in [500, 840] { expect ribbons_at("plan-8.png", x) == colors }
  })
}

test "left and right are as seen from the first place, whichever way that is" with scenarios {
  upright = "station a 0 0\nstation b 4 0\npoint p 2 2\npoint q 2 6\nstation c 0 8\nstation d 4 8"
  slanted = "station a 0 6\nstation b 2 8\npoint p 2 6\npoint q 6 2\nstation c 6 0\nstation d 8 2"
  (places, ends, printed) = each(
    (upright, "p q", "701 x 1342, 2 crossings"),
    (upright, "q p", "701 x 1342, 0 crossings"),
    (slanted, "p q", "1342 x 1342, 0 crossings"),
    (slanted, "q p", "1342 x 1342, 2 crossings"),
  )

  text = """
    order {ends} 1 2
    {places}
    corridor a p q c
    corridor b p
    corridor q d
    route 1 #e4002b a p q c
    route 2 #0072ce b p q d
    """
  with_tool(() => {
    expect draw_plan(text) == CommandResult { stdout: "plan-8.png: {printed}\n" }
  })
}

test "a route that an order line leaves out may go between or beside the others" with scenarios {
  third = "station a 1 2\nstation b 7 2\ncorridor a b\nroute 3 #00965e a m b"
  (routes, crossings) = each(("1 2", 0), ("2 1", 4), ("2 3 1", 6))
  with_tool(() => {
    expect draw_plan("{avenue}\n{third}\norder w e {routes}")
      == CommandResult { stdout: "plan-8.png: 1341 x 702, {crossings} crossings\n" }
  })
}

test "two order lines can swap routes at a junction, and nowhere else" with scenarios {
  lines = "order w m 1 2\norder m e 2 1"
  with_tool(() => {
    expect draw_plan("{avenue}\n{lines}") == CommandResult {
      exit_code: 1,
      stderr: "ribbons: plan.map:14: with line 13, this makes routes change order "
        + "where there's no junction\n",
    }

    expect read_file_bytes("plan-8.png") is none
    expect draw_plan("{avenue}\nstation n 4 1\ncorridor n m\nroute 3 #00965e n m\n{lines}")
      == CommandResult { stdout: "plan-8.png: 1341 x 702, 2 crossings\n" }
    expect ribbons_at("plan-8.png", 500) == [red, blue]
    expect ribbons_at("plan-8.png", 840) == [blue, red]
  })
}

test "a comparison uses each map's own order lines, which are never changes" with scenarios {
  with_tool(() => {
    write_file("today.map", "{avenue}\norder w e 2 1")
    write_file("free.map", avenue)
    write_file("kept.map", "{avenue}\norder e w 1 2")
    expect run_command("--compare today.map free.map kept.map --no-text --spacing 20")
      == CommandResult {
        stdout: "today-8.png: 1341 x 702, 2 crossings\n"
          + "free-8.png: 1341 x 702, 0 crossings\nfree.map: no changes\n"
          + "kept-8.png: 1341 x 702, 2 crossings\nkept.map: no changes\n",
      }

    expect ["today", "free", "kept"].map(map => ribbons_at("{map}-8.png", 500))
      == [[blue, red], [red, blue], [blue, red]]
  })
}

test "a mistake in an order line gives its number, and no picture" with scenarios {
  var cases: List<(Text, Int)> = [
    ("{avenue}\nroute 3 #00965e nw w m\norder w e 3 1", 14),
    ("{avenue}\norder w e 1 2\norder e m 2 1", 14),
  ]

  for words in ["w e 1", "w e 1 2 1", "w e 1 9", "w x 1 2", "w w 1 2", "nw e 1 2", "nw ne 1 2"] {
    cases.push(("order {words}\n{avenue}", 1))
  }

  with_tool(() => {
    for (text, number) in cases {
      result = draw_plan(text)
      expect result.exit_code == 1 and result.stdout == ""
      expect result.stderr.starts_with("ribbons: plan.map:{number}: ")
      expect read_file_bytes("plan-8.png") is none
    }
  })
}

fn clash(map: Str, refused: Int, earlier: Int) -> Text {
  "ribbons: {map}:{refused}: with line {earlier}, this makes routes change order where there's no "
    + "junction\n"
}

test "a clash of order lines names the line that it clashes with" with scenarios {
  plan = """
    station w 0 1
    station m 2 1 Market
    station e 4 1
    station n 2 0
    corridor w e
    corridor m n
    route 1 #e4002b w m e
    route 2 #0072ce w m e
    order w m 1 2
    order m e 2 1
    """
  with_tool(() => {
    write_file("today.map", "{plan}\nroute 3 #00965e n m\n")
    write_file("plan.map", plan)
    expect run_command("--compare today.map plan.map --no-text --spacing 14") == CommandResult {
      exit_code: 1,
      stdout: "today-8.png: 510 x 185, 1 crossing\n",
      stderr: clash("plan.map", 10, 9),
    }

    write_file(
      "chain.map",
      """
        station a 0 0
        station b 2 0
        station c 4 0
        station d 6 0
        station e 8 0
        station f 10 0
        corridor a f
        route 1 #e4002b a b c d e f
        route 2 #0072ce a b c d e f
        route 3 #00965e a b c d e f
        order a b 1 2
        order b c 2 3
        order c d 1 2
        order d e 3 1
        order e f 2 1
        """,
    )
    expect run_command("chain.map")
      == CommandResult { exit_code: 1, stderr: clash("chain.map", 14, 12) }

    write_file("late.map", "{plan}\norder m n 1 9\n")
    expect run_command("late.map")
      == CommandResult { exit_code: 1, stderr: "ribbons: late.map:11: there's no route called 9\n" }
  })
}
