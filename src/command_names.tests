// Where the whole command puts stations' names.
import server/scenarios { CommandResult, run_command, write_file }
import ./main { blue, image_at, red, with_tool }
import ./symbols

test "a long name wraps to fit in its block" with scenarios {
  with_tool(() => {
    write_file(
      "block.map",
      """
        point nw 0 0
        point n 1 0
        point ne 2 0
        point w 0 1
        station c 1 1 University Hospital and Medical Center
        point e 2 1
        point sw 0 2
        point s 1 2
        point se 2 2
        corridor nw ne se sw nw
        corridor w e
        corridor n s
        route Ring #f2a900 nw ne se sw nw
        route 1 #e4002b w c e
        route 2 #0072ce n c s
        """,
    )
    expect run_command("block.map --spacing 28")
      == CommandResult { stdout: "block-8.png: 510 x 552, 1 crossing\n" }
  })
}

test "sixteen characters and an accent stay on one line, and so does one long word" with scenarios {
  with_tool(() => {
    rest = "station b 0 2 Birch\ncorridor a b\nroute 1 #e4002b a b\n"
    write_file("sixteen.map", "station a 0 0 Ope\u{301}ra and Market\n{rest}")
    write_file("word.map", "station a 0 0 Saint-Germain-des-Pres\n{rest}")
    expect run_command("sixteen.map word.map") == CommandResult {
      stdout: "sixteen-8.png: 210 x 132, 0 crossings\nword-8.png: 264 x 131, 0 crossings\n",
    }
  })
}

const streets = """
  station a 0 0 Airport
  station b 0 1 Bakery
  station c 0 2 Canal
  station d 1 0 Docks
  station e 1 1 Eastgate
  station f 1 2 Ferry
  station g 2 0 Gardens
  station h 2 1 Hospital
  station i 2 2 Island
  corridor a c
  corridor d f
  corridor g i
  route 1 #e4002b a b c
  route 2 #0072ce d e f
  route 3 #00965e g h i
  """

test "a name between two streets stands by its own station" with scenarios {
  with_tool(() => {
    write_file("streets.map", streets)
    expect run_command("streets.map -w 16 --spacing 20")
      == CommandResult { stdout: "streets-16.png: 887 x 844, 0 crossings\n" }
    expect run_command("streets.map -w 16").exit_code == 0

    // The streets are a step apart, and the first mark's middle is on row 62.
    image = image_at("streets-16.png")
    row = List.filled_by(image.width, x => image.at(x, 120))
    [first, second] = [red, blue].filter_map(color => row.find(color)) else panic("it's two")
    step = second - first
    (x, y) = (second + 8, 62 + step)

    // Eastgate's letters are what's inked around its mark, short of the next street and station.
    var own = F64.infinity(), hospital = F64.infinity()
    for down in -step / 2..step / 2 {
      for right in 16..step - 16 {
        if image.at(x + right, y + down) != symbols.ink { continue }
        own = min(own, F64(right * right + down * down).sqrt() - 12.0)
        hospital = min(hospital, F64((step - right) * (step - right) + down * down).sqrt() - 12.0)
      }
    }

    expect 2.0 * own <= hospital < F64(step)
  })
}
