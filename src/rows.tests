import ./fixtures { default_limits }
import ./peaks
import ./shares { Split }

test "a server that gets any multiple of its capacity has that load and memory" (bits: u64) {
  reading = Reading { capacity: 1, rate: 0, memory: each(1, u32.max_value()), memory_used: 0 }
  for shift in 1..64 {
    times = Int(bits >> shift) | 1
    highest = peaks.after(Pool.of([(:receiver, reading)]), [1], Split { rounds: times }, 100)
    expect highest.load == i128(times) * 1000 and highest.memory == highest.load

    var out = [u8(0); row_room]
    end = put_any_numbers(edit out, 0, reading, times, default_limits)
    expect out[..end].ends_with(",{times}00.0,,{times}00.0,load+delay+memory\n")
  }
}
