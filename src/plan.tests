import random
import ./model { Verdict }
import ./plain/snapshot { Server }
import ./policy { Policy }

const east = Policy {
  zones: ["east"],
  max_age: 60s,
  limits: Limits { load: 80, delay_micros: 1_000_000_000, memory: 90, memory_growth: 100 },
}

fn server(zone: Str, capacity: Rate, rate: Rate, age: Duration = 0s) -> Server {
  Server { name: "s", zone, reading: Reading { capacity, rate, memory: 100, memory_used: 0 }, age }
}

fn pool_of(servers: [Server], chosen: Policy) -> Pool {
  Pool.of(
    servers.map(
      each => (chosen.role(each.name, each.zone, each.age.ms(), each.reading), each.reading)
    )
  )
}

fn Shift.changes(self, servers: Pool) -> List<Int> {
  var changes = List.filled(servers.size(), 0)
  @write_changes(servers, 0, 0, edit changes)
  changes
}

data Outcome { traffic: Int, safe_shift: Int, changes: List<Int>, limiters: List<Limiter> }

fn recommend(servers: [Server], chosen: Policy) -> Outcome {
  plan = make(pool_of(servers, chosen), chosen.limits)
  changes = plan.shift.changes(pool_of(servers, chosen))
  Outcome { traffic: plan.traffic, safe_shift: plan.safe_shift, changes, limiters: plan.limiters }
}

test "all of the traffic moves when there's room" {
  servers = [server("east", 100, 60), server("west", 100, 10), server("south", 200, 10)]
  expect recommend(servers, east)
    == Outcome { traffic: 60, safe_shift: 60, changes: [-60, 20, 40], limiters: [] }
}

test "a shift that exactly fills a server is safe, and nothing limits it" {
  expect recommend([server("east", 100, 30), server("west", 100, 50)], east)
    == Outcome { traffic: 30, safe_shift: 30, changes: [-30, 30], limiters: [] }
}

test "a partial shift is taken from the sources in proportion" {
  servers = [server("east", 100, 80), server("east", 100, 40), server("west", 100, 50)]
  limiter = Limiter { at: 2, safe_shift: 30, verdict: Verdict { load: true } }
  expect recommend(servers, east)
    == Outcome { traffic: 120, safe_shift: 30, changes: [-20, -10, 30], limiters: [limiter] }
}

test "a stale server can give, but can't receive or limit the shift" {
  servers = [
    server("east", 100, 20, 1h),
    server("west", 100, 99, 60001ms),
    server("west", 100, 0, 60s),
  ]
  expect recommend(servers, east)
    == Outcome { traffic: 20, safe_shift: 20, changes: [-20, 0, 20], limiters: [] }
}

test "nothing moves when no server can receive" {
  servers = [server("east", 100, 20), server("west", 100, 0, 1h), server("west", 0, 0)]
  expect recommend(servers, east)
    == Outcome { traffic: 20, safe_shift: 0, changes: [0, 0, 0], limiters: [] }
}

test "a server that reports no memory receives nothing" {
  var blank = server("west", 100, 0)
  blank.reading.memory = 0
  expect recommend([server("east", 100, 20), blank], east).changes == [0, 0]
}

test "a what-if overloads a receiver, but still leaves a stale server alone" {
  servers = [server("east", 1000, 901), server("west", 100, 50), server("west", 100, 0, 1h)]
  plan = make(pool_of(servers, east), east.limits, 50)
  expect plan.shift.changes(pool_of(servers, east)) == [-451, 451, 0] and plan.safe_shift == 30
  expect plan.can_move(3) and not plan.can_move(4)
}

test "a what-if with nowhere to go moves nothing" {
  alone = pool_of([server("east", 100, 20)], east)
  expect make(alone, east.limits, 100).shift.changes(alone) == [0]
}

test "any fleet's shift is safe, and one more isn't" (seed: u32) {
  var rng = random.new(seed)
  scale = 10.pow(1 + rng.below(9))
  servers = List.filled_by(rng.below(40), _ => {
    capacity = rng.below(scale)
    zone = ["east", "west", "south"][rng.below(3)]
    rate = rng.below(1 + capacity * 3 / 4)
    server(zone, Rate(capacity), Rate(rate), Duration.from_seconds(rng.below(70)))
  })

  chosen = Policy { ..east, limits: Limits { ..east.limits, load: Percent(70 + rng.below(31)) } }

  plan = recommend(servers, chosen)
  expect plan.traffic
    == servers.sum(each => if each.zone == "east" { Int(each.reading.rate) } else { 0 })
  expect plan.changes.sum() == 0

  limiter = plan.limiters.first() else {
    has_receiver =
      servers.any(each => each.zone != "east" and each.age <= 60s and each.reading.capacity > 0)
    expect plan.safe_shift == if has_receiver { plan.traffic } else { 0 }
    return
  }

  weights = pool_of(servers, chosen).weights()
  added = shares.split(plan.safe_shift + 1, weights).part(limiter.at, weights[limiter.at])
  expect not model.predict(servers[limiter.at].reading, added, chosen.limits).verdict.is_safe()
}
