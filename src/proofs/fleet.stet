part of fleet

pub proof fn run_is_in_place(servers: Fleet, runs: [Run], i: Size) {
  require i < runs.size

  spec start = size_of(runs[..i])
  claim start + runs[i].count <= size_of(runs)
  claim every at in start..start + runs[i].count {
    servers.server(runs, at) == servers.server_in(runs[i], at - start)
  }

  if i < runs.size - 1 { run_is_in_place(servers, runs[..runs.size - 1], i) }
}

spec fn Fleet.are_copied(
  self,
  runs: [Run],
  count: Int,
  roles: [Role],
  capacities: [Rate],
  rates: [Rate],
  memories: [Megabytes],
  memories_used: [Megabytes],
) -> Bool {
  every k in 0..count {
    @server(runs, k) is some(server)
      and roles.get(k) == server.role
      and capacities.get(k) == server.reading.capacity
      and rates.get(k) == server.reading.rate
      and memories.get(k) == server.reading.memory
      and memories_used.get(k) == server.reading.memory_used
  }
}
