// **Any frame rate.** Proves that the frame rate changes nothing. The library never calls this
// code.

part of titration

// Returns the titration one tick later. It leaves out the spare time, which no tick depends on.
// The result is optional so that `after_ticks` needn't prove that each tick returns.
fn ticked(titration: Titration) -> Titration? {
  var next = Titration { ..titration, spare_ms: 0 }
  next.tick()
  next
}

// This is the plain way to pass time. It skips no tick, even at rest.
spec fn after_ticks(start: Titration, count: Int) -> Titration? {
  if count <= 0 { start } else { ticked(try after_ticks(start, count - 1)) }
}

spec fn Titration.on_the_tick(self) -> Titration { Titration { ..self, spare_ms: 0 } }

proof fn tick_at_rest_changes_nothing(titration: Titration) {
  require titration.is_at_rest()

  claim ticked(titration) == titration.on_the_tick()
}

proof fn rest_goes_on(start: Titration, rested: Titration, done: Int, count: Int) {
  require 0 <= done <= count
  require rested.is_at_rest() and after_ticks(start, done) == rested.on_the_tick()

  claim after_ticks(start, count) == rested.on_the_tick()

  tick_at_rest_changes_nothing(rested)
  if count > done { rest_goes_on(start, rested, done, count - 1) }
}

proof fn ticks_add_up(start: Titration, first: Int, second: Int) {
  require first >= 0 and second >= 0

  claim if after_ticks(start, first) is some(middle) {
    after_ticks(middle, second) == after_ticks(start, first + second)
  }
}

// Two frames leave every part of a titration as one frame of their total length does.
pub fn frames_add_up(start: Titration, first_ms: u32, second_ms: u32) -> Bool {
  require first_ms <= u32.max_value() - second_ms

  claim result

  var smooth = copy start, jerky = copy start
  smooth.advance(first_ms)
  smooth.advance(second_ms)
  jerky.advance(first_ms + second_ms)
  spec due = start.spare_ms + first_ms
  proof ticks_add_up(start.on_the_tick(), due / 10, (due % 10 + second_ms) / 10)
  smooth == jerky
}
