// Reads a map's ground straight from its text, one step of the grid at a time.

// Its two ends, the lesser first.
pub type Step = ((Int, Int), (Int, Int))

// The words after the keyword, for each line that starts with it.
pub fn lines_of(text: Str, keyword: Str) -> List<List<Str>> {
  text.lines().map(line => line.words().list()).filter_map(words => {
    if words.first() == keyword { copy words[1..] } else { none }
  })
}

pub fn position_of(text: Str, id: Str) -> (Int, Int) {
  places = lines_of(text, "station") + lines_of(text, "point")
  words = places.first_where(each => each[0] == id) else panic("it's declared")
  (words[1].to_int() else panic("it's a number"), words[2].to_int() else panic("it's a number"))
}

pub fn steps_between(from: (Int, Int), to: (Int, Int)) -> List<Step> {
  var steps = List<Step>(), at = from
  while at != to {
    next = (at.0 + (to.0 - at.0).sign(), at.1 + (to.1 - at.1).sign())
    steps.push(if at < next { (at, next) } else { (next, at) })
    at = next
  }

  steps
}

// The ground of one route, or of them all.
pub fn plain_ground(text: Str, route: Str? = none) -> Set<Step> {
  var steps = Set<Step>()
  for words in lines_of(text, "route") {
    if route is some(name) and name != words[0] { continue }
    places = words[2..].map(word => position_of(text, word.trim_prefix("(").trim_suffix(")")))
    for i in 1..places.size { steps.extend(steps_between(places[i - 1], places[i])) }
  }

  steps
}

pub fn plain_withdrawn(base: Str, proposal: Str) -> Set<Step> {
  plain_ground(base).difference(plain_ground(proposal))
}
