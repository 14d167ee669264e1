import ./map_file
import ./plain_ground { lines_of, plain_ground, position_of }
import ./sample_maps { plan_text }

fn changes(base: Str, proposal: Str) -> List<Text> {
  describe(map_file.parse(base), map_file.parse(proposal))
}

// The plain version works on the maps' text. These are the stops of one route, or of any.
fn plain_stops(text: Str, route: Str? = none) -> List<Str> {
  routes = lines_of(text, "route").filter(words => words[0] == (route else words[0]))
  lines_of(text, "station")
    .map(words => words[0])
    .filter(id => routes.any(words => words[2..].has(id)))
}

fn plain_changes(base: Str, proposal: Str) -> List<Text> {
  old_names = lines_of(base, "route").map(words => words[0])
  new_names = lines_of(proposal, "route").map(words => words[0])
  var lines = List<Text>()
  for name in Set.of(old_names + new_names) {
    (had, has) = (plain_stops(base, name), plain_stops(proposal, name))
    if not new_names.has(name) {
      lines.push("route {name} removed")
    } else if not old_names.has(name) {
      lines.push("route {name} added")
    } else {
      if plain_ground(base, name) != plain_ground(proposal, name) {
        lines.push("route {name} rerouted")
      }

      lines.push("route {name} gains stops: {has.filter(id => not had.has(id)).join(" ")}")
      lines.push("route {name} loses stops: {had.filter(id => not has.has(id)).join(" ")}")
    }
  }

  (was_open, is_open) = (plain_stops(base), plain_stops(proposal))
  moved =
    is_open.filter(id => was_open.has(id) and position_of(base, id) != position_of(proposal, id))
  lines.push("stations opened: {is_open.filter(id => not was_open.has(id)).join(" ")}")
  lines.push("stations closed: {was_open.filter(id => not is_open.has(id)).join(" ")}")
  lines.push("stations moved: {moved.join(" ")}")
  lines.retain(line => not line.ends_with(": "))
  if lines.is_empty() { ["no changes"] } else { lines }
}

test "the changes are those that the plain version finds" (city: Int, one: Int, other: Int) {
  (base, proposal) = (plan_text(city, one, one), plan_text(city, other, other))
  expect changes(base, proposal) == plain_changes(base, proposal)
}

test "a map that's only written differently has no changes" (city: Int, plan: Int, wording: Int) {
  expect changes(plan_text(city, plan), "title New\n" + plan_text(city, plan, wording))
    == ["no changes"]
}

test "a point that becomes a station elsewhere is opened, and hasn't moved" {
  rest = "station a 0 0\nstation c 4 0\ncorridor a c\nroute 1 #000000 a b c\n"
  (base, proposal) = ("point b 1 0\n{rest}", "station b 2 0\n{rest}")
  expect changes(base, proposal) == ["route 1 gains stops: b", "stations opened: b"]
  expect changes(proposal, base) == ["route 1 loses stops: b", "stations closed: b"]
}

test "a station that slides along its line moves, and no route changes" {
  rest = "station a 0 0\nstation c 4 4\ncorridor a c\nroute 1 #000000 a b c\n"
  expect changes("station b 1 1 Old\n{rest}", "station b 3 3 New\n{rest}") == ["stations moved: b"]
}
