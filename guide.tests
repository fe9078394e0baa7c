fn guiding() -> Guide { Guide { is_on: true } }

fn Guide.sizes_due(self) -> List<CloudSize> { CloudSize.all.filter(size => @is_cloud_due(size)) }

test "a cloud pauses its own size and smaller ones, for five seconds" {
  var after_wide = guiding(), after_huge = guiding()
  after_wide.note_cloud_told(:wide)
  after_huge.note_cloud_told(:huge)
  after_wide.watch(4999)
  after_huge.watch(4999)
  expect after_wide.sizes_due() == [:huge] and after_huge.sizes_due() == []

  after_wide.watch(1)
  after_huge.watch(1)
  expect after_wide.sizes_due() == [:wide, :huge] and after_huge.sizes_due() == [:wide, :huge]
  expect not after_wide.is_timing() and not after_huge.is_timing()
}

test "a pause runs on while guidance is off" {
  var guide = guiding(), flashes = Flashes.new()
  guide.note_cloud_told(:huge)
  guide.set_on(false, edit flashes)
  guide.watch(4999)
  guide.set_on(true, edit flashes)
  expect guide.sizes_due() == []

  guide.watch(1)
  expect guide.sizes_due() == [:wide, :huge]
}

test "a drop by hand ends the pauses, and one from the tap doesn't" {
  var guide = guiding()
  guide.note_cloud_told(:huge)
  guide.note_drop(is_by_hand: false)
  expect guide.sizes_due() == []

  guide.note_drop(is_by_hand: true)
  expect guide.sizes_due() == [:wide, :huge]
}
