import ./plain/units as plain

fn written(put: fn(edit [u8]) -> Size) -> Text {
  var out = [u8(0); number_room]
  end = put(edit out)
  out[..end].utf8_lossy()
}

fn thousandths(count: Int) -> Text {
  written((edit out) => put_thousandths(edit out, 0, u64(count)))
}

fn tenths(count: i128) -> Text { written((edit out) => put_tenths(edit out, 0, count)) }

test thousandths {
  0       => "0"
  100_000 => "100"
  1       => "0.001"
  12_500  => "12.5"
}

expect tenths(permille_down(99_999, 100_000)) == "99.9"
expect tenths(permille_up(80_001, 100_000)) == "80.1"
expect limits_passed(Verdict { load: true, memory: true }) == "load+memory"

test "numbers of any size are written as the plain code writes them" (bits: u64) {
  for shift in 1..64 {
    count = Int(bits >> shift)
    expect thousandths(count) == plain.thousandths(count) and tenths(count) == plain.tenths(count)
  }
}

test "limits are named as the plain code names them" (verdict: Verdict) {
  expect limits_passed(verdict) == plain.limits_passed(verdict)
}
