// What the forecast holds.
import server/scenarios { read_file, run_command }
import ../fixtures { header }
import ../main { ask, with_example, with_machine }
import ./common { hot_fleet }

test "the forecast has every server" with scenarios {
  expected = """
    server,service,zone,role,rps,change_rps,new_rps,load_percent,delay_ms,memory_percent,past_limit
    cart-1,cart,east,source,300,-150,150,30.0,2.858,37.5,
    cart-2,cart,west,receiver,200,75,275,55.0,4.445,90.0,
    cart-3,cart,south,receiver,280,75,355,71.0,6.897,52.5,
    mail-1,mail,west,receiver,12.5,0,12.5,31.3,36.364,25.0,
    mail-2,mail,south,receiver,9,0,9,22.5,32.259,25.0,
    web-1,web,east,source,450,-450,0,0.0,1,37.5,
    web-2,web,east,source,350,-350,0,0.0,1,37.5,
    web-3,web,west,receiver,600,533.334,1133.334,56.7,1.154,54.8,
    web-4,web,west,stale,200,0,200,20.0,1.25,31.3,
    web-5,web,south,receiver,400,266.666,666.666,66.7,3,64.2,

    """
  with_example(() => {
    expect run_command("fleet.csv east --forecast out.csv") == run_command("fleet.csv east")
    expect read_file("out.csv") == expected
  })
}

test "a server that's down has no load, delay or memory to forecast" with scenarios {
  with_machine(() => {
    _ = run_command("- east --forecast out.csv", input: "{header}\"a,1\",web,east,0,5,0,0,1\n")
    expect read_file("out.csv")?.lines().last() == `"a,1",web,east,source,5,0,5,,,,load+delay`
  })
}

test "a server is full in the forecast even if its service has nothing to move" with scenarios {
  with_machine(() => {
    _ = ask(
      hot_fleet + "f,db,west,1000,800,16000,4000,5\n",
      "east --spread room --forecast out.csv",
    )
    rows = read_file("out.csv") else panic("it was written")
    expect rows.contains("\nf,db,west,full,800,0,800,80.0,5,25.0,\n")
    expect rows.contains("\nb,web,west,full,900,0,900,90.0,10,25.0,load\n")
    expect rows.contains("\nc,web,west,receiver,200,300,500,")
  })
}
