const drop = 50_000

fn ms_to_spread_half(swirl: Swirl) -> Int {
  var flask = Flask.new(), elapsed = 0
  flask.add(drop)
  while flask.mixed < drop / 2 {
    flask.mix(swirl)
    elapsed += tick_ms
  }

  elapsed
}

test "a drop lands in the patch, and leaves the body as it was" {
  var flask = Flask.new()
  flask.add(drop)
  expect flask.mixed == 0 and flask.patch_dose() == 100 * drop
  expect flask.wide_dose() == 10 * drop and flask.huge_dose() == 3 * drop
}

test "harder swirling spreads a drop sooner" {
  // These are ln 2 of the mixing times, less a little for rounding up to whole nanoliters.
  expect Swirl.all.map(swirl => ms_to_spread_half(swirl)) == [6830, 420, 210]
}

test "any volume ends up evenly mixed, and the patch fades all the way" (
  volume: Nanoliters,
  swirl: Swirl,
) {
  var flask = Flask.new()
  flask.add(volume)
  while not flask.is_mixed() {
    before = flask.patch_dose()
    flask.mix(swirl)
    expect volume <= flask.patch_dose() < before
  }

  expect flask.mixed == volume and flask.patch_dose() == volume
}
