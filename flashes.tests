fn flashing(color: Str) -> Flashes {
  var flashes = Flashes.new()
  flashes.watch(color, 0)
  flashes
}

test "a flash is news at once, and only once" {
  var flashes = flashing("pink")
  expect flashes.take_news() == :flash("pink")

  flashes.watch("faint pink", 300)
  expect flashes.take_news() is none

  flashes.watch(none, 300)
  expect flashes.take_news() is none
}

test "a flash that has gone is still news until it's a second and a half old" {
  var flashes = flashing("pink")
  flashes.watch(none, 1499)
  var later = copy flashes
  later.watch(none, 1)
  expect flashes.take_news() == :flash("pink")
  expect later.take_news() is none and not later.is_timing()
}

test "a newer flash replaces one that wasn't told" {
  var flashes = flashing("green")
  flashes.watch(none, 100)
  flashes.watch("blue", 100)
  expect flashes.take_news() == :flash("blue") and flashes.take_news() is none
}

test "a slow flash lingers, and then fades" {
  var flashes = flashing("pink")
  flashes.watch("pink", 1500)
  expect flashes.take_news() == :lingering

  flashes.watch("pink", 60_000)
  expect flashes.take_news() is none

  flashes.watch(none, 10)
  expect flashes.take_news() == :faded
}

test "a patch isn't said to linger after it has faded" {
  var flashes = flashing("pink")
  flashes.watch("pink", 1500)
  flashes.watch(none, 10)
  expect flashes.take_news() == :faded and flashes.take_news() is none
}

test "the end of a lingering patch is news for ten seconds" {
  var flashes = flashing("pink")
  flashes.watch("pink", 1500)
  flashes.watch(none, 10)
  flashes.watch(none, 9999)
  var later = copy flashes
  later.watch(none, 1)
  expect flashes.take_news() == :faded
  expect later.take_news() is none and not later.is_timing()
}

test "a dismissed flash neither lingers nor fades" {
  var flashes = flashing("pink")
  flashes.dismiss()
  flashes.watch("pink", 2000)
  expect flashes.take_news() is none

  flashes.watch(none, 10)
  expect flashes.take_news() is none
}

test "the end of a cloud's patch is news for ten seconds, however brief it was" {
  var flashes = flashing("pink")
  flashes.note_cloud_told()
  flashes.watch(none, 10)
  flashes.watch(none, 9999)
  var later = copy flashes
  later.watch(none, 1)
  expect flashes.take_news() == :faded
  expect later.take_news() is none and not later.is_timing()
}

test "a newer flash replaces the end of a cloud's patch, and ends in silence itself" {
  var flashes = flashing("pink")
  flashes.note_cloud_told()
  flashes.watch(none, 10)
  flashes.watch("blue", 10)
  flashes.watch(none, 10)
  expect flashes.take_news() == :flash("blue") and flashes.take_news() is none
}
