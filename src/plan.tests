import random
import ./fixtures { default_limits }
import ./model { Limits, Verdict }
import ./plain/snapshot { Server }
import ./policy { Policy }

const east = Policy {
  zones: ["east"],
  max_age: 60s,
  limits: Limits { ..default_limits, delay_micros: 1_000_000_000 },
}

fn server(zone: Str, capacity: Rate, rate: Rate, age: Duration = 0s) -> Server {
  Server { name: "s", zone, reading: Reading { capacity, rate, memory: 100, memory_used: 0 }, age }
}

fn pool_of(servers: [Server], chosen: Policy) -> Pool {
  Pool.of(
    servers.map(
      each => (chosen.role(each.name, each.zone, each.age.ms(), each.reading), each.reading)
    )
  )
}

fn Shift.changes(self, pool: Pool, chosen: Policy) -> List<Int> {
  var changes = List.filled(pool.size(), 0)
  @write_changes(pool, 0, 0, chosen, edit changes)
  changes
}

data Outcome { traffic: Int, safe_shift: Int, changes: List<Int>, limiters: List<Limiter> }

fn recommend(servers: [Server], chosen: Policy) -> Outcome {
  plan = make(pool_of(servers, chosen), chosen)
  changes = plan.shift.changes(pool_of(servers, chosen), chosen)
  Outcome { traffic: plan.traffic, safe_shift: plan.safe_shift, changes, limiters: plan.limiters }
}

test "all of the traffic moves when there's room" {
  servers = [server("east", 100, 60), server("west", 100, 10), server("south", 200, 10)]
  expect recommend(servers, east)
    == Outcome { traffic: 60, safe_shift: 60, changes: [-60, 20, 40], limiters: [] }
}

test "a shift that exactly fills a server is safe, and nothing limits it" {
  expect recommend([server("east", 100, 30), server("west", 100, 50)], east)
    == Outcome { traffic: 30, safe_shift: 30, changes: [-30, 30], limiters: [] }
}

test "a partial shift is taken from the sources in proportion" {
  servers = [server("east", 100, 80), server("east", 100, 40), server("west", 100, 50)]
  limiter = Limiter { at: 2, threshold: 30, verdict: Verdict { load: true } }
  expect recommend(servers, east)
    == Outcome { traffic: 120, safe_shift: 30, changes: [-20, -10, 30], limiters: [limiter] }
}

test "a stale server can give, but can't receive or limit the shift" {
  servers = [
    server("east", 100, 20, 1h),
    server("west", 100, 99, 60001ms),
    server("west", 100, 0, 60s),
  ]
  expect recommend(servers, east)
    == Outcome { traffic: 20, safe_shift: 20, changes: [-20, 0, 20], limiters: [] }
}

test "nothing moves when no server can receive" {
  servers = [server("east", 100, 20), server("west", 100, 0, 1h), server("west", 0, 0)]
  expect recommend(servers, east)
    == Outcome { traffic: 20, safe_shift: 0, changes: [0, 0, 0], limiters: [] }
}

test "a server that reports no memory receives nothing" {
  var blank = server("west", 100, 0)
  blank.reading.memory = 0
  expect recommend([server("east", 100, 20), blank], east).changes == [0, 0]
}

test "a what-if overloads a receiver, but still leaves a stale server alone" {
  servers = [server("east", 1000, 901), server("west", 100, 50), server("west", 100, 0, 1h)]
  plan = make(pool_of(servers, east), east, 50)
  expect plan.shift.changes(pool_of(servers, east), east) == [-451, 451, 0]
    and plan.safe_shift == 30
  expect plan.can_move(3) and not plan.can_move(4)
}

test "a what-if with nowhere to go moves nothing" {
  alone = pool_of([server("east", 100, 20)], east)
  expect make(alone, east, 100).shift.changes(alone, east) == [0]
}

test "any fleet's shift is safe, and one more isn't" (seed: u32) {
  var rng = random.new(seed)
  scale = 10.pow(1 + rng.below(9))
  servers = List.filled_by(rng.below(40), _ => {
    capacity = rng.below(scale)
    zone = ["east", "west", "south"][rng.below(3)]
    rate = rng.below(1 + capacity * 3 / 4)
    server(zone, Rate(capacity), Rate(rate), Duration.from_seconds(rng.below(70)))
  })

  chosen = Policy { ..east, limits: Limits { ..east.limits, load: Percent(70 + rng.below(31)) } }

  plan = recommend(servers, chosen)
  expect plan.traffic
    == servers.sum(each => if each.zone == "east" { Int(each.reading.rate) } else { 0 })
  expect plan.changes.sum() == 0

  limiter = plan.limiters.first() else {
    has_receiver =
      servers.any(each => each.zone != "east" and each.age <= 60s and each.reading.capacity > 0)
    expect plan.safe_shift == if has_receiver { plan.traffic } else { 0 }
    return
  }

  weights = pool_of(servers, chosen).weights(chosen)
  added = shares.split(plan.safe_shift + 1, weights).part(limiter.at, weights[limiter.at])
  expect not model.predict(servers[limiter.at].reading, added, chosen.limits).verdict.is_safe()
}

const by_room = Policy { ..east, spread: :room }

test "by room, a hot server doesn't stop the others, which gain in proportion" {
  servers = [
    server("east", 100, 40),
    server("west", 100, 90),
    server("west", 100, 20),
    server("south", 100, 60),
  ]
  expect recommend(servers, by_room)
    == Outcome { traffic: 40, safe_shift: 40, changes: [-40, 0, 30, 10], limiters: [] }
}

test "by room, a thousandth that's tied for goes to the first server" {
  servers = [server("east", 100, 1), server("west", 100, 70), server("west", 200, 150)]
  expect recommend(servers, by_room).changes == [-1, 1, 0]
}

test "by room, a what-if keeps the same proportions, and leaves a full server alone" {
  servers = [
    server("east", 100, 100),
    server("west", 100, 80),
    server("west", 100, 70),
    server("west", 200, 130),
  ]
  plan = make(pool_of(servers, by_room), by_room, 100)
  expect plan.shift.changes(pool_of(servers, by_room), by_room) == [-100, 0, 25, 75]
  expect plan.safe_shift == 40
}

test "the least room is an exact fraction of capacity, and ties go in order" {
  servers = [
    server("east", 100, 1_000_000_000),
    server("west", 1_999_999_995, 1_599_999_995),
    server("west", 2_000_000_000, 1_599_999_999),
    server("west", 100, 80),
    server("west", 100, 99, 1h),
    server("west", 100, 100),
    server("west", 200, 140),
    server("west", 100, 70),
  ]
  load = Verdict { load: true }
  expect recommend(servers, by_room).limiters == [
    Limiter { at: 3, threshold: 0, verdict: load },
    Limiter { at: 5, threshold: 0, verdict: Verdict { load: true, delay: true } },
    Limiter { at: 2, threshold: 1, verdict: load },
    Limiter { at: 1, threshold: 1, verdict: load },
    Limiter { at: 6, threshold: 20, verdict: load },
  ]
}

test "a server that's past one limit isn't said to be past another that it's only at" {
  var crowded = server("west", 100, 80)
  crowded.reading.memory_used = 91
  expect recommend([server("east", 100, 1), crowded], by_room).limiters
    == [Limiter { at: 1, threshold: 0, verdict: Verdict { memory: true } }]
}

test "by room, traffic only stays if no server could take another thousandth" (seed: u32) {
  var rng = random.new(seed)
  scale = 10.pow(1 + rng.below(9))
  servers = List.filled_by(rng.below(40), _ => {
    capacity = 1 + rng.below(scale)
    var made = server(["east", "west"][rng.below(2)], Rate(capacity), Rate(rng.below(capacity)))
    made.reading.memory_used = u32(rng.below(100))
    made
  })

  plan = recommend(servers, by_room)
  expect plan.changes.sum() == 0 and plan.safe_shift >= recommend(servers, east).safe_shift
  for at, change in plan.changes {
    reading = servers[at].reading
    if change > 0 {
      expect model.predict(reading, change, east.limits).verdict.is_safe()
    }

    if plan.safe_shift < plan.traffic and servers[at].zone == "west" {
      expect not model.predict(reading, change + 1, east.limits).verdict.is_safe()
    }
  }
}
