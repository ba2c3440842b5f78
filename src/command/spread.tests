// How each --spread shares the traffic.
import server/scenarios { CommandResult }
import ../fixtures { header }
import ../main { ask, with_machine }
import ./common { hot_fleet }

test "by capacity, which is the default, one hot server stops its service" with scenarios {
  expected = """
    No: 1 of 1 service can't fully leave east.

    service  rps  safe rps  safe  receivers  stale  peak load  worst delay  peak memory
    web      400         0  0.0%          3      1      90.0%         10ms        25.0%

    The first servers to pass a limit:
    service  server  zone  limit  beyond rps  load now  memory now
    web      b       west  load            0     90.0%       25.0%

    """
  with_machine(() => {
    expect ask(hot_fleet, each("east", "east --spread capacity"))
      == CommandResult { exit_code: 1, stdout: expected }
  })
}

test "by room, the other servers take its part" with scenarios {
  expected = """
    Yes: all traffic can leave east.
    Spread by room, so each server needs its own weight.

    service  rps  safe rps    safe  receivers  full  stale  peak load  worst delay  peak memory
    web      400       400  100.0%          2     1      1      70.0%      3.334ms        55.0%

    """
  with_machine(
    () => expect ask(hot_fleet, "east --spread room") == CommandResult { stdout: expected }
  )
}

test "by room, the servers with the least are listed" with scenarios {
  input = """
    {header}a,cart,east,1000,900,8000,3000,5
    b,cart,west,500,280,8000,3000,5
    c,cart,west,500,200,8000,6000,5
    d,cart,south,40,27,8000,3000,5
    e,cart,south,2000,1500,8000,3000,5
    f,cart,south,500,400,8000,3000,5
    g,cart,west,500,100,8000,7600,5
    h,cart,west,500,450,8000,3000,900

    """
  expected = """
    No: 1 of 1 service can't fully leave east.
    Spread by room, so each server needs its own weight.

    service  rps  safe rps   safe  receivers  full  stale  peak load  worst delay  peak memory
    cart     900       298  33.1%          4     2      1      80.0%        100ms        90.0%

    The servers with the least room:
    service  server  zone   limit   room rps  load now  memory now
    cart     f       south  load           0     80.0%       37.5%
    cart     g       west   memory         0     20.0%       95.0%
    cart     e       south  load         100     75.0%       37.5%
    cart     d       south  delay          3     67.5%       37.5%
    cart     c       west   memory        75     40.0%       75.0%

    """
  with_machine(() => {
    expect ask(input, "east --spread room") == CommandResult { exit_code: 1, stdout: expected }
  })
}

test "by room, --try gives a full server nothing" with scenarios {
  input = """
    {header}a,web,east,1000,800,16000,4000,5
    b,web,west,1000,800,16000,4000,5
    c,web,west,1000,700,16000,4000,5
    d,web,south,1000,600,16000,4000,5
    e,web,south,1000,900,16000,4000,5
    f,db,east,1000,100,16000,4000,5
    g,db,west,1000,850,16000,4000,5

    """
  expected = """
    No: 2 of 2 services can't move 45% out of east. The peaks below are for that shift.
    Spread by room, so each server needs its own weight.

    service  rps  safe rps   safe  receivers  full  stale  peak load  worst delay  peak memory
    db       100         0   0.0%          0     1      0          -            -            -
    web      800       300  37.5%          2     1      0      84.0%       6.25ms        49.0%

    The servers with the least room:
    service  server  zone   limit  room rps  load now  memory now
    db       g       west   load          0     85.0%       25.0%
    web      b       west   load          0     80.0%       25.0%
    web      c       west   load        100     70.0%       25.0%
    web      d       south  load        200     60.0%       25.0%

    db has no server that can receive traffic.

    """
  with_machine(() => {
    expect ask(input, "east --spread room --try 45 --exclude e")
      == CommandResult { exit_code: 1, stdout: expected }
  })
}
