import ./samples { pipe }

fn build(pipes: [Pipe], names: [Str] = []) -> Network {
  Network.new("plant", pipes, names.map(name => Substation { name }))
}

test "pipes can be listed in any order, and a substation can be partway along" {
  network = build([pipe("a", "b"), pipe("plant", "a"), pipe("a", "spare")], ["b", "a"])
  expect network.branches.map(branch => branch.pipe.name) == ["plant-a", "a-b", "a-spare"]
  expect network.branches.map(branch => Int(branch.from_node)) == [0, 1, 1]
  expect network.outlets.map(outlet => Int(outlet.node)) == [2, 1]
}

test "a second path to a place is refused, naming both pipes" {
  expect build([pipe("plant", "a"), pipe("a", "b"), pipe("plant", "b")]) fails :second_path(
    SecondPath { pipe: "plant-b", earlier_pipe: "a-b" }
  )
}

test "a pipe back to the plant, or to its own start, is refused" {
  expect build([pipe("plant", "a"), pipe("a", "plant")]) fails :into_plant("a-plant")
  expect build([pipe("a", "a"), pipe("plant", "a")]) fails :loop_of_pipes("a-a")
}

test "a part that's cut off is blamed on its first pipe, or on its loop" {
  expect build([pipe("y", "z"), pipe("plant", "a"), pipe("x", "y")]) fails :cut_off("x-y")
  expect build([pipe("y", "z"), pipe("x", "y"), pipe("y", "x")]) fails :loop_of_pipes("x-y")
}

test "a substation needs a pipe" {
  expect build([pipe("plant", "a")], ["a", "b"]) fails :no_pipe_to("b")
  expect build([pipe("plant", "a")], ["plant"]) fails :no_pipe_to("plant")
}

test "a name is used once" {
  expect build([
    pipe("plant", "a"),
    Pipe { ..pipe("a", "b"), name: "plant-a" },
  ]) fails :repeated_pipe("plant-a")

  expect build([pipe("plant", "a")], ["a", "a"]) fails :repeated_substation("a")
}

test "an impossible number in a pipe is refused by name" {
  bad = each(-300.0, F64.infinity(), 0.0 / 0.0)
  good = pipe("plant", "a")
  (field, changed) = each(
    ("length_m", Pipe { ..good, length_m: bad }),
    ("diameter_m", Pipe { ..good, diameter_m: bad }),
    ("diameter_m", Pipe { ..good, diameter_m: 0.0 }),
    ("insulation_w_per_m_k", Pipe { ..good, insulation_w_per_m_k: bad }),
    ("ground_c", Pipe { ..good, ground_c: bad }),
    ("friction_factor", Pipe { ..good, friction_factor: bad }),
  )

  expect refusal([changed], []) == "pipe plant-a has an impossible {field}"
}

test "an impossible number in a substation is refused by name" {
  bad = each(-300.0, F64.infinity(), 0.0 / 0.0)
  (field, changed) = each(
    ("rated_head_m", Substation { name: "a", rated_head_m: bad }),
    ("rated_cooling_k", Substation { name: "a", rated_cooling_k: bad }),
    ("return_c", Substation { name: "a", return_c: bad }),
    ("bypass_kg_per_s", Substation { name: "a", bypass_kg_per_s: bad }),
  )

  expect refusal([pipe("plant", "a")], [changed]) == "substation a has an impossible {field}"
}

fn refusal(pipes: [Pipe], substations: [Substation]) -> Text {
  _ = Network.new("plant", pipes, substations) catch e { return "{e}" }
  "accepted"
}

// Counts the routes of at most `steps` pipes from the plant to a place.
fn route_count(pipes: [Pipe], place: Str, steps: Int) -> Int {
  here = if place == "plant" { 1 } else { 0 }
  if steps == 0 { return here }
  here
    + pipes.sum(last => if last.to == place { route_count(pipes, last.from, steps - 1) } else { 0 })
}

fn is_tree(pipes: [Pipe]) -> Bool {
  pipes.all(one => [one.from, one.to].all(place => route_count(pipes, place, pipes.size) == 1))
}

test "of all the ways to join four places by three pipes, exactly the trees are accepted" {
  places = ["plant", "a", "b", "c"]
  var trees = 0
  for code in 0..4096 {
    pipes = List.filled_by(3, i => {
      ends = code >> (4 * i)
      Pipe { ..pipe(places[ends & 3], places[(ends >> 2) & 3]), name: "p{i}" }
    })

    message = refusal(pipes, [])
    expect (message == "accepted") == is_tree(pipes)
    if message == "accepted" { trees += 1 } else { expect message.starts_with("pipe p") }
  }

  expect trees == 16 * 6  // Cayley's count of trees, times the orders of three pipes.
}
