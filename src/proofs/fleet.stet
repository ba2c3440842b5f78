part of fleet

pub proof fn run_is_in_place(servers: Fleet, runs: [Run], i: Size) {
  require i < runs.size

  spec start = size_of(runs[..i])
  claim start + runs[i].count <= size_of(runs)
  claim every at in start..start + runs[i].count {
    servers.server(runs, at) == servers.server_in(runs[i], at - start)
  }

  if i < runs.size - 1 { run_is_in_place(servers, runs[..runs.size - 1], i) }
}
