import ./map_file
import ./plain_ground { Step, plain_ground, plain_withdrawn, steps_between }
import ./sample_maps { plan_text }

fn Stretch.point(self, along: Int) -> (Int, Int) {
  (way, share) = (@direction(), if @direction().is_diagonal() { 2 } else { 1 })
  ((way.dx * along - way.dy * @across()) / share, (way.dy * along + way.dx * @across()) / share)
}

fn Ground.ends(self) -> List<((Int, Int), (Int, Int))> {
  @stretches.map(stretch => (stretch.point(stretch.from), stretch.point(stretch.to)))
}

fn Ground.steps(self) -> Set<Step> {
  Set.of(@ends().flat_map(((from, to)) => steps_between(from, to)))
}

test "a route's ground is the steps that its lines take" (city: Int, plan: Int, wording: Int) {
  text = plan_text(city, plan, wording)
  network = map_file.parse(text)
  for route, ground in of_each_route(network) {
    expect ground.steps() == plain_ground(text, network.routes[route].name)
  }
}

test "withdrawn ground is the steps that lost all their routes" (city: Int, plan: Int) {
  (base, proposal) = (plan_text(city, 0, 1), plan_text(city, plan, 2))
  expect withdrawn(map_file.parse(base), map_file.parse(proposal)).steps()
    == plain_withdrawn(base, proposal)
}

test "a stretch can cross the whole grid, and be cut where the base has no place" {
  (low, high) = (-(1 << 31), (1 << 31) - 1)
  line = "corridor a b\nroute 1 #000000 a b"
  base = map_file.parse("point a {high} {low}\npoint b {low} {high}\n{line}")
  proposal = map_file.parse("point a 5 -6\npoint b 7 -8\n{line}")
  expect withdrawn(base, proposal).ends() == [((high, low), (7, -8)), ((5, -6), (low, high))]
  expect withdrawn(proposal, base).is_empty()
}
