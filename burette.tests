test "a drop that's still hanging isn't delivered" {
  var burette = Burette.new(50_000, 50)
  burette.set_flow(50)
  expect burette.run(999) == 0 and burette.delivered() == 0
  expect burette.run(1) == 1 and burette.delivered() == 50
}

test "closing the tap keeps the hanging drop for later" {
  var burette = Burette.new(50_000, 50)
  burette.set_flow(50)
  expect burette.run(600) == 0

  burette.set_flow(0)
  expect burette.run(60_000) == 0 and not burette.is_flowing()

  burette.set_flow(50)
  expect burette.run(400) == 1
}

test "less than a drop stays in the burette" {
  var burette = Burette.new(149, 50)
  burette.set_flow(1000)
  expect burette.run(1000) == 2 and burette.delivered() == 100
  expect burette.is_empty() and not burette.is_flowing() and burette.release(1) == 0
}

test "the drops that fall don't depend on how the time is divided" (
  capacity: Microliters,
  drop_size: DropSize,
  flow: u32,
  spans: [u16],
) {
  var burette = Burette.new(capacity, drop_size), fallen = 0
  burette.set_flow(flow)
  for span in spans { fallen += burette.run(span) }

  poured = Int(flow) * spans.sum(span => Int(span)) / 1000
  expect fallen == min(poured, capacity) / drop_size
  expect burette.delivered() == fallen * drop_size
}
