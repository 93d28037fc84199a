// The school in README.md's example, and a shop beyond it, for other tests to plan.
import ./samples { pipe }
import ./supply_tuner { Limits, Network, Pipe, Plan, Substation, plan }

pub const plain_school = Substation { name: "school" }
pub const plain_shop = Substation { name: "shop" }
pub const throttling_school = Substation { name: "school", throttles: true }
pub const throttling_shop = Substation { name: "shop", throttles: true }

pub fn to_school() -> Pipe {
  Pipe { ..pipe("plant", "school", 900.0, 0.065), ground_c: 6.0 }
}

pub fn to_shop() -> Pipe {
  Pipe { ..pipe("school", "shop", 100.0, 0.04), ground_c: 6.0 }
}

pub const school_limits = Limits {
  hygiene_minimum_c: 60,
  margin_k: 3,
  min_supply_c: 65,
  max_supply_c: 95,
  ramp_k_per_hour: 2.5,
  previous_supply_c: 72,
  min_head_m: 5.0,
  max_head_m: 60.0,
}

pub const free_limits = Limits { ..school_limits, previous_supply_c: none }

pub fn held_at(head_m: F64) -> Limits {
  Limits {
    ..free_limits,
    min_supply_c: 80,
    max_supply_c: 80,
    min_head_m: head_m,
    max_head_m: head_m,
  }
}

pub fn plan_school(school_kw: [F64], limits: Limits, school: Substation = plain_school) -> Plan {
  network = Network.new("plant", [to_school()], [school])
  plan(network, limits, school_kw.size, (_, hour) => school_kw[hour])
}

pub fn plan_with_shop(
  school_kw: [F64],
  shop_kw: [F64],
  limits: Limits,
  school: Substation = plain_school,
  shop: Substation = plain_shop,
) -> Plan {
  network = Network.new("plant", [to_school(), to_shop()], [school, shop])
  plan(network, limits, school_kw.size, (name, hour) => {
    if name == "shop" { shop_kw[hour] } else { school_kw[hour] }
  })
}
