// A burette, whose liquid leaves only as whole drops.

pub type Microliters = u32
pub type DropSize = Microliters where it >= 1

pub const nanoliters_per_microliter = 1000

pub type Burette {
  pub readonly drop_size: DropSize,
  pub readonly capacity: Microliters,
  pub readonly drops_released: u32 = 0,
  microliters_per_second: u32 = 0,

  // The drop that's forming at the tip, in nanoliters. It counts for nothing until it falls.
  hanging: Int = 0,
}
  claim Int(@drops_released) * @drop_size <= @capacity
  claim 0 <= @hanging < Int(@drop_size) * nanoliters_per_microliter
  claim every method { @drop_size == old @drop_size and @capacity == old @capacity }

pub fn Burette.new(capacity: Microliters, drop_size: DropSize) -> Burette {
  Burette { capacity, drop_size }
}

pub fn Burette.delivered(self) -> Microliters { @drops_released * @drop_size }

// A burette is empty once what's left is less than a drop.
pub fn Burette.is_empty(self) -> Bool { @drops_left() == 0 }

pub fn Burette.is_flowing(self) -> Bool { @microliters_per_second > 0 and not @is_empty() }

pub fn Burette.set_flow(edit self, microliters_per_second: u32) {
  @microliters_per_second = microliters_per_second
}

// Releases up to `wanted` drops, and returns how many fell.
pub fn Burette.release(edit self, wanted: Size) -> u32 {
  claim result == min(wanted, Int(@capacity) / @drop_size - old @drops_released)
  claim @drops_released == old @drops_released + result

  drops = u32(min(wanted, @drops_left()))
  @drops_released += drops
  drops
}

// Lets the tap run for a while, and returns how many drops fell.
pub fn Burette.run(edit self, milliseconds: u16) -> u32 {
  claim @drops_released == old @drops_released + result

  if not @is_flowing() { return 0 }

  // A microliter a second is a nanoliter a millisecond.
  at_tip = @hanging + Int(@microliters_per_second) * milliseconds
  drop = Int(@drop_size) * nanoliters_per_microliter
  @hanging = at_tip % drop
  @release(at_tip / drop)
}

fn Burette.drops_left(self) -> u32 { @capacity / @drop_size - @drops_released }
