// The order of one-byte counters, which wrap after 255.

pub fn is_newer(counter: u8, than: u8) -> Bool {
  claim result == (1 <= (Int(counter) - Int(than)).floor_mod(256) <= 127)

  1 <= counter -% than <= 127
}

pub proof fn never_each_newer(a: u8, b: u8) { claim not (is_newer(a, b) and is_newer(b, a)) }

// A sensor's `a`th and `b`th readings are put in their true order, however often its counter has
// wrapped, as long as they're fewer than 128 readings apart.
pub proof fn wrapping_keeps_true_order(a: Size, b: Size) {
  require -128 < a - b < 128
  claim is_newer(u8(a % 256), u8(b % 256)) == (a > b)
}

// Returns the counters that come after `first` and before `last`, in order.
pub fn between(first: u8, last: u8) -> List<u8> {
  require is_newer(last, first)
  claim result.size == (Int(last) - Int(first)).floor_mod(256) - 1
  claim every i in 0..result.size { Int(result[i]) == (Int(first) + 1 + i) % 256 }

  List.filled_by(Int(last -% first) - 1, i => first +% u8(i + 1))
}
