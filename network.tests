import random
import ./samples { pipe, random_town }

fn build(pipes: [Pipe], names: [Str] = []) -> Network {
  Network.new("plant", pipes, names.map(name => Substation { name }))
}

test "pipes can be listed in any order, and a substation can be partway along" {
  network = build([pipe("a", "b"), pipe("plant", "a"), pipe("a", "spare")], ["b", "a"])
  expect network.branches.map(branch => branch.pipe.name) == ["plant-a", "a-b", "a-spare"]
  expect network.branches.map(branch => Int(branch.from_node)) == [0, 1, 1]
  expect network.outlets.map(outlet => Int(outlet.node)) == [2, 1]
}

test "a second path to a place is refused, naming both pipes" {
  expect build([pipe("plant", "a"), pipe("a", "b"), pipe("plant", "b")]) fails :second_path(
    SecondPath { pipe: "plant-b", other_pipe: "a-b" }
  )
}

test "a pipe that's entered backward or closes a loop is blamed, wherever it's listed" {
  var pipes: List<Pipe> = [pipe("plant", "a")]
  if each(false, true) { pipes.push(pipe("a", "b")) }
  pipes.insert(each(0, pipes.size), pipe("b", "a"))
  expect build(pipes) fails :second_path(SecondPath { pipe: "b-a", other_pipe: "plant-a" })
}

test "a pipe back to the plant, or to its own start, is refused" {
  expect build([pipe("plant", "a"), pipe("a", "plant")]) fails :into_plant("a-plant")
  expect build([pipe("a", "a"), pipe("plant", "a")]) fails :loop_of_pipes("a-a")
}

test "a part that's cut off is blamed on its first pipe, or on its loop" {
  expect build([pipe("y", "z"), pipe("plant", "a"), pipe("x", "y")]) fails :cut_off("x-y")
  expect build([pipe("y", "z"), pipe("x", "y"), pipe("y", "x")]) fails :loop_of_pipes("x-y")
}

test "a substation needs a pipe" {
  expect build([pipe("plant", "a")], ["a", "b"]) fails :no_pipe_to("b")
  expect build([pipe("plant", "a")], ["plant"]) fails :no_pipe_to("plant")
}

test "a name is used once" {
  expect build([
    pipe("plant", "a"),
    Pipe { ..pipe("a", "b"), name: "plant-a" },
  ]) fails :repeated_pipe("plant-a")

  expect build([pipe("plant", "a")], ["a", "a"]) fails :repeated_substation("a")
}

test "an impossible number in a pipe is refused by name" {
  bad = each(-300.0, F64.infinity(), 0.0 / 0.0)
  good = pipe("plant", "a")
  (field, changed) = each(
    ("length_m", Pipe { ..good, length_m: bad }),
    ("diameter_m", Pipe { ..good, diameter_m: bad }),
    ("diameter_m", Pipe { ..good, diameter_m: 0.0 }),
    ("insulation_w_per_m_k", Pipe { ..good, insulation_w_per_m_k: bad }),
    ("ground_c", Pipe { ..good, ground_c: bad }),
    ("friction_factor", Pipe { ..good, friction_factor: bad }),
  )

  expect refusal([changed], []) == "pipe plant-a has an impossible {field}"
}

test "an impossible number in a substation is refused by name" {
  bad = each(-300.0, F64.infinity(), 0.0 / 0.0)
  (field, changed) = each(
    ("rated_head_m", Substation { name: "a", rated_head_m: bad }),
    ("rated_cooling_k", Substation { name: "a", rated_cooling_k: bad }),
    ("return_c", Substation { name: "a", return_c: bad }),
    ("bypass_kg_per_s", Substation { name: "a", bypass_kg_per_s: bad }),
  )

  expect refusal([pipe("plant", "a")], [changed]) == "substation a has an impossible {field}"
}

fn refusal(pipes: [Pipe], substations: [Substation]) -> Text {
  _ = Network.new("plant", pipes, substations) catch e { return "{e}" }
  "accepted"
}

// Counts the routes of at most `steps` pipes from the plant to a place.
fn route_count(pipes: [Pipe], place: Str, steps: Int) -> Int {
  here = if place == "plant" { 1 } else { 0 }
  if steps == 0 { return here }
  here
    + pipes.sum(last => if last.to == place { route_count(pipes, last.from, steps - 1) } else { 0 })
}

fn is_tree(pipes: [Pipe]) -> Bool {
  pipes.all(one => [one.from, one.to].all(place => route_count(pipes, place, pipes.size) == 1))
}

// Whether water can get from one place to another by at most `steps` pipes.
fn leads_to(pipes: [Pipe], start: Str, end: Str, steps: Int) -> Bool {
  if start == end { return true }
  steps > 0 and pipes.any(next => next.from == start and leads_to(pipes, next.to, end, steps - 1))
}

// Every message that would be true of these pipes. One that's only downstream of a fault has none.
fn true_complaints(pipes: [Pipe]) -> List<Text> {
  var complaints = List<Text>()
  for i, one in pipes {
    if one.to == "plant" { complaints.push("pipe {one.name} leads into the plant") }
    if leads_to(pipes, one.to, one.from, pipes.size) {
      complaints.push("pipe {one.name} is part of a loop")
    }

    if one.from != "plant" and not pipes.any(other => other.to == one.from) {
      complaints.push("pipe {one.name} starts at a place that no pipe leads to")
    }

    if pipes[..i].first_where(other => other.to == one.to) is some(earlier) {
      others = pipes.filter(other => other.name != one.name)
      is_needed = leads_to(pipes, "plant", one.to, pipes.size)
        and not leads_to(others, "plant", one.to, pipes.size)
      (spare, kept) = if is_needed { (earlier.name, one.name) } else { (one.name, earlier.name) }
      complaints.push("pipe {spare} ends where pipe {kept} already does")
    }
  }

  complaints
}

test "of all the ways to join four places by three pipes, trees are accepted and faults are named" {
  places = ["plant", "a", "b", "c"]
  var trees = 0
  for code in 0..4096 {
    pipes = List.filled_by(3, i => {
      ends = code >> (4 * i)
      Pipe { ..pipe(places[ends & 3], places[(ends >> 2) & 3]), name: "p{i}" }
    })

    message = refusal(pipes, [])
    expect (message == "accepted") == is_tree(pipes)
    if message == "accepted" { trees += 1 } else { expect true_complaints(pipes).has(message) }
  }

  expect trees == 16 * 6  // Cayley's count of trees, times the orders of three pipes.
}

test "when one pipe of a tree is given the wrong start, the blame stays off the pipes beyond it" (
  seed: u32,
) {
  var rng = random.new(seed), town = random_town(edit rng)
  at = rng.below(town.pipes.size)
  wrong = copy town.pipes[at]

  town.pipes[at].from = "nowhere"
  expect town.network() fails :cut_off(name) and name == wrong.name

  beyond = town.pipes.filter(one => leads_to(town.pipes, wrong.to, one.to, town.pipes.size))
  start = beyond[rng.below(beyond.size)].to
  town.pipes[at].from = start
  on_loop = beyond.filter(one => leads_to(town.pipes, one.to, start, town.pipes.size))
  expect town.network() fails :loop_of_pipes(name) and on_loop.any(one => one.name == name)
}

// The pipe that a refusal of the shape blames, or none for a tree.
fn blamed(pipes: [Pipe]) -> Text? {
  _ = build(pipes) catch e {
    return match e {
      :into_plant(name) | :loop_of_pipes(name) | :cut_off(name) => name
      :second_path(path) => path.pipe
      else => panic("the names and numbers are fine")
    }
  }

  none
}

test "whatever is wrong, taking out the blamed pipe leaves no place without its water" (seed: u32) {
  var rng = random.new(seed), pipes = random_town(edit rng).pipes
  places = pipes.map(one => one.to) + ["plant", "nowhere"]
  for i in 0..1 + rng.below(3) {
    (from, to) = (places[rng.below(places.size)], places[rng.below(places.size)])
    pipes.insert(rng.below(pipes.size + 1), Pipe { ..pipe(from, to), name: "extra {i}" })
  }

  name = blamed(pipes) else return
  others = pipes.filter(one => one.name != name)
  for place in places {
    expect leads_to(others, "plant", place, pipes.size)
      == leads_to(pipes, "plant", place, pipes.size)
  }
}
