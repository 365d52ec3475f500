// The bucket of soap, which pays for blowing and rewetting, and slowly fills again.

pub const full_bucket = 6000
const refill_a_tick = 4

pub type Soap { pub readonly drops: Int = full_bucket }
  claim 0 <= @drops <= full_bucket

pub fn Soap.new() -> Soap { Soap {} }

pub fn Soap.refill(edit self) { @drops = min(@drops + refill_a_tick, full_bucket) }

// Takes all of the drops, or else none of them.
pub fn Soap.spend(edit self, drops: Int) -> Bool {
  require drops >= 0
  claim result == (drops <= old @drops)
  claim @drops == old @drops - if result { drops } else { 0 }

  if drops > @drops { return false }
  @drops -= drops
  true
}

test "the bucket refuses more than it has, and refills up to its brim" {
  var soap = Soap()
  expect not soap.spend(6001) and soap.spend(5) and soap.drops == 5995
  soap.refill()
  expect soap.drops == 5999
  soap.refill()
  expect soap.drops == 6000
}
