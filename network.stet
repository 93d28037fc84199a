// The pipes and substations, and the check that they form a tree.

// A supply pipe, in which water flows from the place named `from` to the one named `to`. A place is
// the plant, a substation or, under any other name, a junction.
pub data Pipe {
  name: Text,
  from: Text,
  to: Text,
  length_m: F64,
  diameter_m: F64,  // The inner diameter.
  // The heat that a meter of pipe loses for each kelvin that it's warmer than the ground.
  insulation_w_per_m_k: F64,
  ground_c: F64,
  friction_factor: F64 = 0.025,  // Darcy's. Raise it to allow for bends, valves and old pipe.
}

// Each hour, a substation's valve is set so that `rated_head_m` across it drives enough water to
// meet the demand by cooling `rated_cooling_k`. If it throttles, that's as far as it opens.
pub data Substation {
  name: Text,
  rated_head_m: F64 = 5.0,
  rated_cooling_k: F64 = 30.0,
  return_c: F64 = 35.0,  // The coldest that it can make the water.
  // What else flows at the rated head, even with no demand. It goes around the heat exchanger, so
  // it keeps the pipes hot, but heats nothing and carries none of the demand.
  bypass_kg_per_s: F64 = 0.0,
  throttles: Bool = false,  // Whether the valve closes until it passes only what the demand needs.
}

pub type NetworkError =
  | repeated_pipe(Text)
  | repeated_substation(Text)
  | bad_pipe(BadNumber)
  | bad_substation(BadNumber)
  | into_plant(Text)
  | second_path(SecondPath)
  | loop_of_pipes(Text)
  | cut_off(Text)
  | no_pipe_to(Text)

// The pipe or substation called `name` has an impossible value in `field`.
pub data BadNumber { name: Text, field: Text }

// `pipe` ends at the same place as `other_pipe`, and the water can do without it. If it could do
// without either, `other_pipe` is the one that's listed first.
pub data SecondPath { pipe: Text, other_pipe: Text }

NetworkError is Shown {
  fn text(self) -> Text {
    match self {
      :repeated_pipe(name) => "two pipes are named {name}"
      :repeated_substation(name) => "two substations are named {name}"
      :bad_pipe(bad) => "pipe {bad.name} has an impossible {bad.field}"
      :bad_substation(bad) => "substation {bad.name} has an impossible {bad.field}"
      :into_plant(pipe) => "pipe {pipe} leads into the plant"
      :second_path(path) => "pipe {path.pipe} ends where pipe {path.other_pipe} already does"
      :loop_of_pipes(pipe) => "pipe {pipe} is part of a loop"
      :cut_off(pipe) => "pipe {pipe} starts at a place that no pipe leads to"
      :no_pipe_to(substation) => "no pipe leads to substation {substation}"
    }
  }
}

// A pipe in the tree. Places are numbered as nodes: 0 is the plant, and branch i ends at node
// i + 1.
pub data Branch { pipe: Pipe, from_node: Size }

// A substation in the tree.
pub data Outlet { substation: Substation, node: Size }

// Each branch comes after the one that feeds it, so one pass can follow the water. The outlets are
// in the order that the caller gave.
pub type Network {
  internal readonly branches: List<Branch>,
  internal readonly outlets: List<Outlet>,
}
  where every i, branch in branches { branch.from_node <= i },
    every outlet in outlets { 1 <= outlet.node <= branches.size }

// Builds the network that starts at the place named `plant`. The pipes can be in any order.
pub fn Network.new(plant: Str, pipes: [Pipe], substations: [Substation]) -> Network
    fails NetworkError {
  // Nothing has two paths to it, and every pipe and substation has one.
  claim if succeeds { has_one_feeder_each(plant, pipes) }
  claim if succeeds { follows_the_water(plant, pipes, result.branches) }
  claim if succeeds {
    every i, branch in result.branches {
      every j in 0..i { result.branches[j].pipe.to != branch.pipe.to }
    }
  }

  claim if succeeds {
    every pipe in pipes {
      any branch in result.branches { identical(branch.pipe, pipe) }
    }
  }

  claim if succeeds {
    result.outlets.size == substations.size and every i, outlet in result.outlets {
      identical(outlet.substation, substations[i])
        and result.branches[outlet.node - 1].pipe.to == substations[i].name
    }
  }

  // A refusal of the shape names a fault that's really there, so a tree never gets one.
  claim if fails NetworkError(error) { is_true_of(error, plant, pipes) }
  claim if fails :no_pipe_to(name) {
    any substation in substations { substation.name == name }
  }

  // Just the networks with a repeated name or an impossible number are refused for one.
  claim if succeeds {
    are_sound_pipes(pipes) and are_sound_substations(substations)
  }

  claim if fails :repeated_pipe(_) | :bad_pipe(_) { not are_sound_pipes(pipes) }
  claim if fails :repeated_substation(_) | :bad_substation(_) {
    not are_sound_substations(substations)
  }

  check_pipes(pipes)
  check_substations(substations)

  ends = ends_of(plant, pipes)
  Reached { branches, places } = reach_from(plant, pipes)
  if pipes.find_where(pipe => not places.has(pipe.to)) is some(stray) {
    fail why_unreached(stray, plant, pipes, ends, places)
  }

  var outlets = List<Outlet>()
  for substation in substations {
    invariant every outlet in outlets { 1 <= outlet.node <= branches.size }

    node = places.position(substation.name) else fail :no_pipe_to(substation.name)
    if node == 0 { fail :no_pipe_to(substation.name) }  // It's named for the plant.
    outlets.push(Outlet { substation, node })
  }

  Network { branches, outlets }
}

// Returns where each pipe ends, so a place's position is that of the one pipe that feeds it.
fn ends_of(plant: Str, pipes: [Pipe]) -> Set<Text> fails NetworkError {
  claim if succeeds { result.size <= pipes.size }
  claim if succeeds { has_one_feeder_each(plant, pipes) }
  claim if succeeds { are_the_ends(result, pipes) }
  claim if fails NetworkError(error) { is_true_of(error, plant, pipes) }

  var ends = Set<Text>()
  for i, pipe in pipes {
    invariant are_the_ends(ends, pipes[..i])

    if pipe.to == plant { fail :into_plant(pipe.name) }
    if pipe.to == pipe.from {
      prove is_loop_from(i, Trail { positions: [i] }, pipes)
      fail :loop_of_pipes(pipe.name)
    }

    if ends.position(pipe.to) is some(earlier) {
      (spare, kept) = if is_the_only_way(plant, pipes, i) { (earlier, i) } else { (i, earlier) }
      fail :second_path(SecondPath { pipe: pipes[spare].name, other_pipe: pipes[kept].name })
    }

    ends.add(pipe.to)
  }

  ends
}

// Whether water from the plant gets to the end of this pipe, and wouldn't without it.
fn is_the_only_way(plant: Str, pipes: [Pipe], at: Size) -> Bool {
  require at < pipes.size

  var others = copy pipes
  end = others.remove(at).to
  reach_from(plant, pipes).places.has(end) and not reach_from(plant, others).places.has(end)
}

// The pipes that water from the plant reaches, nearest first. A place's position is its node.
type Reached { branches: List<Branch>, places: Set<Text> }
  where places.size == branches.size + 1, every i, branch in branches { branch.from_node <= i }

fn reach_from(plant: Str, pipes: [Pipe]) -> Reached {
  claim follows_the_water(plant, pipes, result.branches)
  claim names_the_nodes(result.places, plant, result.branches)
  claim is_closed(result.places, plant, pipes)

  var leaving = pipes.group_by(pipe => pipe.from), branches = List<Branch>(), node = 0
  var places = Set<Text>()
  places.add(plant)
  while node <= branches.size {
    decreases (leaving.size, branches.size - node)
    invariant places.size == branches.size + 1
    invariant every i, branch in branches { branch.from_node <= i }
    invariant follows_the_water(plant, pipes, branches) and names_the_nodes(places, plant, branches)
    invariant every start, group in leaving {
      every pipe in group { pipe.from == start and is_listed(pipe, pipes) }
    }

    invariant every done in 0..node { done < places.size and not leaving.has(places.key_at(done)) }
    invariant every pipe in pipes { places.has(pipe.to) or is_waiting(pipe, leaving) }

    from_node = node
    node += 1
    onward = leaving.swap_remove(places.key_at(from_node)) else continue
    for at, pipe in onward {
      invariant every done in 0..node {
        done < places.size and not leaving.has(places.key_at(done))
      }

      invariant every other in pipes {
        places.has(other.to) or is_waiting(other, leaving) or is_listed(other, onward[at..])
      }

      invariant places.size == branches.size + 1 and from_node <= branches.size
      invariant every i, branch in branches { branch.from_node <= i }
      invariant follows_the_water(plant, pipes, branches)
        and names_the_nodes(places, plant, branches)
      invariant every other in onward { other.from == place_at(from_node, plant, branches) }

      if places.add(pipe.to) { branches.push(Branch { pipe, from_node }) }
    }
  }

  Reached { branches, places }
}

// The pipes downstream of a gap or a loop aren't at fault, so this walks upstream to one that is.
// `plant` and `reached` are only for the proof.
fn why_unreached(
  stray: Size,
  plant: Str,
  pipes: [Pipe],
  ends: Set<Text>,
  reached: Set<Text>,
) -> NetworkError {
  require stray < pipes.size and ends.size <= pipes.size
  proved require are_the_ends(ends, pipes) and not reached.has(pipes[stray].to)
  proved require is_closed(reached, plant, pipes)

  claim is_true_of(result, plant, pipes)

  var at = stray, unseen = copy ends
  spec var walk: [Int] = [at]
  while unseen.swap_remove(pipes[at].to) {
    decreases unseen.size
    invariant not reached.has(pipes[at].to)
    invariant walk.size > 0 and walk[walk.size - 1] == at and goes_upstream(walk, pipes)
    invariant every i in 0..pipes.size {
      unseen.has(pipes[i].to) or any k in 0..walk.size - 1 { pipes[walk[k]].to == pipes[i].to }
    }

    at = ends.position(pipes[at].from) else return :cut_off(pipes[at].name)
    spec walk = walk + [at]
  }

  prove every k in 0..walk.size - 1 {
    if pipes[walk[k]].to == pipes[at].to { is_on_loop(at, pipes) }
  } by {
    prove is_loop_from(at, Trail { positions: walk[k + 1..] }, pipes)
  }

  :loop_of_pipes(pipes[at].name)
}

fn check_pipes(pipes: [Pipe]) fails NetworkError {
  claim succeeds == are_sound_pipes(pipes)
  claim if fails NetworkError(error) { error is :repeated_pipe(_) | :bad_pipe(_) }

  var names = Set<Text>()
  for i, pipe in pipes {
    invariant are_sound_pipes(pipes[..i])
    invariant names.size == i and every j in 0..i { names.key_at(j) == pipes[j].name }

    if names.has(pipe.name) { fail :repeated_pipe(pipe.name) }
    names.add(pipe.name)
    if pipe.bad_field() is some(field) { fail :bad_pipe(BadNumber { name: pipe.name, field }) }
  }
}

fn check_substations(substations: [Substation]) fails NetworkError {
  claim succeeds == are_sound_substations(substations)
  claim if fails NetworkError(error) { error is :repeated_substation(_) | :bad_substation(_) }

  var names = Set<Text>()
  for i, substation in substations {
    invariant are_sound_substations(substations[..i])
    invariant names.size == i and every j in 0..i { names.key_at(j) == substations[j].name }

    if names.has(substation.name) { fail :repeated_substation(substation.name) }
    names.add(substation.name)
    if substation.bad_field() is some(field) {
      fail :bad_substation(BadNumber { name: substation.name, field })
    }
  }
}

fn Pipe.bad_field(self) -> Text? {
  if not is_positive(@length_m) { return "length_m" }
  if not is_positive(@diameter_m) { return "diameter_m" }
  if not is_positive(@insulation_w_per_m_k) { return "insulation_w_per_m_k" }
  if not is_temperature(@ground_c) { return "ground_c" }
  if not is_positive(@friction_factor) { return "friction_factor" }
  none
}

fn Substation.bad_field(self) -> Text? {
  if not is_positive(@rated_head_m) { return "rated_head_m" }
  if not is_positive(@rated_cooling_k) { return "rated_cooling_k" }
  if not is_temperature(@return_c) { return "return_c" }
  if not (@bypass_kg_per_s.is_finite() and @bypass_kg_per_s >= 0.0) { return "bypass_kg_per_s" }
  none
}

fn is_positive(x: F64) -> Bool { x.is_finite() and x > 0.0 }

fn is_temperature(celsius: F64) -> Bool { celsius.is_finite() and celsius >= -273.15 }

// Each has a name of its own, and numbers that a real pipe could have.
spec fn are_sound_pipes(pipes: [Pipe]) -> Bool {
  every i, pipe in pipes {
    0.0 < pipe.length_m <= F64.max_value()
      and 0.0 < pipe.diameter_m <= F64.max_value()
      and 0.0 < pipe.insulation_w_per_m_k <= F64.max_value()
      and -273.15 <= pipe.ground_c <= F64.max_value()
      and 0.0 < pipe.friction_factor <= F64.max_value()
      and every j in 0..i { pipes[j].name != pipe.name }
  }
}

spec fn are_sound_substations(substations: [Substation]) -> Bool {
  every i, substation in substations {
    0.0 < substation.rated_head_m <= F64.max_value()
      and 0.0 < substation.rated_cooling_k <= F64.max_value()
      and -273.15 <= substation.return_c <= F64.max_value()
      and 0.0 <= substation.bypass_kg_per_s <= F64.max_value()
      and every j in 0..i { substations[j].name != substation.name }
  }
}

// No pipe ends at the plant, or where another does.
spec fn has_one_feeder_each(plant: Str, pipes: [Pipe]) -> Bool {
  every i, pipe in pipes {
    pipe.to != plant and every j in 0..i { pipes[j].to != pipe.to }
  }
}

// Each branch is one of the pipes, and starts at the plant or at the end of an earlier branch.
spec fn follows_the_water(plant: Str, pipes: [Pipe], branches: [Branch]) -> Bool {
  every i, branch in branches {
    is_listed(branch.pipe, pipes)
      and branch.from_node <= i
      and branch.pipe.from == place_at(branch.from_node, plant, branches)
  }
}

spec fn names_the_nodes(places: Set<Text>, plant: Str, branches: [Branch]) -> Bool {
  every node in 0..places.size { places.key_at(node) == place_at(node, plant, branches) }
}

spec fn place_at(node: Int, plant: Str, branches: [Branch]) -> Str {
  if 1 <= node <= branches.size { branches[node - 1].pipe.to } else { plant }
}

spec fn is_listed(pipe: Pipe, pipes: [Pipe]) -> Bool {
  any listed in pipes { identical(listed, pipe) }
}

// What the refusal says about the shape of these pipes is so.
spec fn is_true_of(error: NetworkError, plant: Str, pipes: [Pipe]) -> Bool {
  match error {
    :into_plant(name) => any pipe in pipes { pipe.name == name and pipe.to == plant }
    :second_path(path) => any i, pipe in pipes {
      pipe.name == path.pipe and any j, other in pipes {
        j != i and other.name == path.other_pipe and other.to == pipe.to
      }
    }
    :loop_of_pipes(name) => any i, pipe in pipes { pipe.name == name and is_on_loop(i, pipes) }
    :cut_off(name) => any pipe in pipes {
      pipe.name == name and pipe.from != plant and not is_fed(pipe.from, pipes)
    }
    :no_pipe_to(name) => not is_fed(name, pipes)
    :repeated_pipe(_) | :repeated_substation(_) | :bad_pipe(_) | :bad_substation(_) => true
  }
}

spec fn is_fed(place: Str, pipes: [Pipe]) -> Bool {
  any pipe in pipes { pipe.to == place }
}

spec data Trail { positions: [Int] }

spec fn is_on_loop(at: Int, pipes: [Pipe]) -> Bool {
  any trail: Trail { is_loop_from(at, trail, pipes) }
}

// The trail starts at a pipe that feeds the one at `at`, and goes upstream until it's back there.
spec fn is_loop_from(at: Int, trail: Trail, pipes: [Pipe]) -> Bool {
  walk = trail.positions
  walk.size > 0
    and goes_upstream(walk, pipes)
    and walk[walk.size - 1] == at
    and pipes[at].from == pipes[walk[0]].to
}

// Each pipe is fed by the next.
spec fn goes_upstream(walk: [Int], pipes: [Pipe]) -> Bool {
  (every at in walk { 0 <= at < pipes.size })
    and every k in 1..walk.size { pipes[walk[k]].to == pipes[walk[k - 1]].from }
}

spec fn are_the_ends(ends: Set<Text>, pipes: [Pipe]) -> Bool {
  ends.size == pipes.size and every i, pipe in pipes { ends.key_at(i) == pipe.to }
}

// The places include the plant, and no pipe leads out of them.
spec fn is_closed(places: Set<Text>, plant: Str, pipes: [Pipe]) -> Bool {
  places.has(plant) and every pipe in pipes {
    if places.has(pipe.from) { places.has(pipe.to) }
  }
}

spec fn is_waiting(pipe: Pipe, leaving: Map<Text, List<Pipe>>) -> Bool {
  leaving.get(pipe.from) is some(group) and is_listed(pipe, group)
}
