// Finds the longest route through a graph that visits no node twice.
import graph { Graph }

// That's hard in general, so after this many positions, the search stops trying other ways. Between
// the ends of a graph of 12 nodes there are at most 10 * 2^9.
const max_positions = 6000

// How far a route has come, and the nodes that it could still pass on its way to the goal. Routes
// with the same position have the same ways to go on.
data Position { node: Size, is_open: List<Bool> }

type Search {
  ahead: Graph,
  behind: Graph,
  goal: Size,
  finishes: Map<Position, List<Size>> = Map(),  // the longest from each position, goal first
}

// Returns the nodes after `start` on the longest route, if there are more than `to_beat` of them.
pub fn longest(take ahead: Graph, start: Size, goal: Size, to_beat: Int) -> List<Size>? {
  var search = Search { behind: ahead.reversed(), ahead, goal }
  first = try search.position_at(start, List.filled(search.ahead.node_count, true))
  if first.open_count() <= to_beat { return none }
  finish = search.finish_from(first)
  if finish.size > to_beat { finish.reversed() } else { none }
}

fn Position.open_count(self) -> Int { @is_open.count(it => it) }

// Returns none if the open nodes don't lead from `node` to the goal.
fn Search.position_at(self, node: Size, is_open: [Bool]) -> Position? {
  if node == @goal { return Position { node, is_open: [] } }

  // allow(slow-guard): it checks a list of one node
  is_ahead = @ahead.reached_along([node], (from, to) => from != @goal and is_open[to])
  if not is_ahead[@goal] { return none }

  // allow(slow-guard): so does this
  Position { node, is_open: @behind.reached_along([@goal], (_, to) => to != node and is_ahead[to]) }
}

fn Search.finish_from(edit self, here: Position) -> List<Size> {
  if here.node == @goal { return [] }
  if @finishes.get(here) is some(known) { return known }

  var options = List<Position>(), best = List<Size>()
  for next in @ahead.successors(here.node) {
    if here.is_open[next] and @position_at(next, here.is_open) is some(option) {
      options.push(option)
    }
  }

  for option in options.sorted_by(it => -it.open_count()) {
    if best.size > option.open_count() { break }
    finish = @finish_from(option) + [option.node]
    if finish.size > best.size { best = finish }
    if @finishes.size >= max_positions { break }
  }

  @finishes[here] = best
  best
}
