// The snapshots and messages that several of the command's test files use.
import ../fixtures { header }

pub const small_fleet = """
  {header}a,web,east,1000,500,16000,4000,5
  b,web,west,1000,400,16000,11200,5

  """

// b is past the load limit already, and e is stale.
pub const hot_fleet = """
  {header}a,web,east,1000,400,16000,4000,5
  b,web,west,1000,900,16000,4000,5
  c,web,west,1000,200,16000,4000,5
  d,web,south,1000,600,16000,4000,5
  e,web,south,1000,100,16000,4000,900

  """

// There are three zones to choose from, and cart has no server in south.
pub const wide_fleet = """
  {header}web-1,web,east,1000,600,16000,4000,5
  web-2,web,west,2000,600,32000,8000,5
  web-3,web,west,1000,200,16000,4000,5
  web-4,web,south,1000,400,16000,4000,5
  web-5,web,north,4000,400,64000,8000,5
  cart-1,cart,east,500,120,8000,2000,5
  cart-2,cart,west,500,200,8000,2000,5
  cart-3,cart,north,500,100,8000,2000,5

  """

// c has traffic, but reports no memory.
pub const no_memory_fleet = """
  {header}a,web,east,1000,400,16000,4000,5
  b,web,west,1000,100,16000,4000,5
  c,web,west,1000,990,0,4000,5

  """

pub const routes_header = "service,zone,rps,change_rps,new_rps\n"

pub const no_receiver = "web has no server that can receive traffic.\n"

pub fn no_capacity_note(count: Int) -> Text {
  "Servers with traffic but no capacity or memory: {count}. "
    + "This answer holds only if they're sent no more.\n"
}
