// Plays generated lessons on the library and on a plain model of NOTES.md's rules for guidance and
// the repeat. The model keeps a clock and a history, where the library counts down, and it skips no
// tick.

import ./chart { Chart }
import ./chemistry { Solution }
import ./curve { Curve }
import ./flashes { Flashes }
import ./flask { Flask, Swirl }
import ./guide { CloudSize }
import ./narrator { Kind, Observation }
import ./samples {
  acetic, fading_pink, hydrochloric, hydroxide, methyl_orange, palette, phenolphthalein,
  thymol_blue,
}
import ./titration { Setup, Titration }

data Told { kind: Kind, at_ms: Int }

type Model {
  // This is never guided. It decides when drops fall, and gives the news that outranks a cloud.
  unguided: Titration,
  curve: Curve,
  chart: Chart,
  flask: Flask = Flask.new(),
  flashes: Flashes = Flashes.new(),
  swirl: Swirl = :still,
  is_on: Bool = false,
  now_ms: Int = 0,

  // A drop by hand leaves only the reminders in here.
  told: List<Told> = [],
  patch_began_ms: Int = 0,
  drops_at_body_change: Int? = none,
  is_color_changing: Bool = false,
  drops_at_lasting_change: Int? = none,
  is_flash_early: Bool = false,
  is_flash_lost: Bool = false,
  last_heard: Observation? = none,

  // `flashes` is never told of clouds. These say whether one has been told since the patch began
  // and the body changed color, and when its patch went, if that's still to be said.
  has_told_cloud: Bool = false,
  cloud_gone_ms: Int? = none,
}

// Returns the color of one of this many parts, if it held all the titrant that hasn't spread. If
// that's the body's, it's the first other color on the way to the body's pH.
fn Model.color_of(self, parts: Int) -> Text {
  body_ph = @curve.ph_at(@flask.mixed)
  var ph = Int(@curve.ph_at(@flask.mixed + parts * (@flask.added - @flask.mixed)))
  while ph != body_ph and @chart.color_at(ph) == @chart.color_at(body_ph) {
    ph += (body_ph - ph).sign()
  }

  @chart.color_at(ph)
}

fn Model.body(self) -> Text { @chart.color_at(@curve.ph_at(@flask.mixed)) }

fn Model.is_settled(self) -> Bool { @color_of(1) == @body() }

fn Model.size(self) -> CloudSize {
  if @color_of(3) != @body() { return :huge }
  if @color_of(10) != @body() { return :wide }
  if @color_of(100) != @body() { :patch } else { :nothing }
}

fn Model.was_told(self, kinds: [Kind], within_ms: Int) -> Bool {
  @told.any(each => kinds.has(each.kind) and @now_ms - each.at_ms < within_ms)
}

fn Model.cloud_due(self) -> Observation? {
  if not @is_on or @drops_at_body_change == Int(@unguided.drops_released()) { return none }

  if @size() == :huge and not @was_told([:huge_cloud], 5000) {
    return Observation { kind: :huge_cloud, color: @color_of(3) }
  }

  if @size() == :wide and not @was_told([:wide_cloud, :huge_cloud], 5000) {
    return Observation { kind: :wide_cloud, color: @color_of(10) }
  }

  none
}

// Follows the unguided flask through a tick, or through a drop by hand, which takes no time.
fn Model.follow(edit self, elapsed_ms: u16) {
  body_before = @body()
  @now_ms += elapsed_ms
  if elapsed_ms > 0 { @flask.mix(@swirl) }
  @flask.add(Int(@unguided.delivered_microliters()) * 1000 - @flask.added)

  (body, patch) = (@body(), @color_of(100))
  if patch != body and not @flashes.is_showing {
    @patch_began_ms = @now_ms
    @is_flash_early = @was_told([:flash, :wide_cloud, :huge_cloud], 5000)
    @is_flash_lost = @is_flash_early and @is_on
    (@has_told_cloud, @cloud_gone_ms) = (false, none)
  }

  if patch == body and @flashes.is_showing and @has_told_cloud { @cloud_gone_ms = @now_ms }

  @flashes.watch(if patch == body { none } else { patch[..] }, elapsed_ms)
  if body != body_before {
    @flashes.dismiss()
    (@has_told_cloud, @cloud_gone_ms) = (false, none)
    @drops_at_body_change = Int(@unguided.drops_released())
    @is_color_changing = true
  }

  if @is_color_changing and @is_settled() {
    @is_color_changing = false
    @drops_at_lasting_change = Int(@unguided.drops_released())
  }
}

fn Model.next(edit self) -> Observation? {
  if @unguided.next_observation() is some(heard)
      and heard.kind is :lasting | :overtaken | :turning | :burette_empty {
    return heard
  }

  if @cloud_due() is some(cloud) {
    (@is_flash_lost, @has_told_cloud) = (true, true)
    return cloud
  }

  if @cloud_gone_ms.take() is some(gone_ms) and @now_ms - gone_ms < 10_000 {
    _ = @flashes.take_news()
    return Observation { kind: :faded, color: @body() }
  }

  match @flashes.take_news() {
    some(:flash(color)) if not @is_flash_lost => return Observation { kind: :flash, color }
    some(:lingering) => return Observation { kind: :lingering, color: @color_of(100) }
    some(:faded) => return Observation { kind: :faded, color: @body() }
    some(:flash(_)) | none => {}
  }

  if @drops_at_lasting_change == Int(@unguided.drops_released()) { return none }

  has_shown = @flashes.is_showing and @now_ms - @patch_began_ms >= 3000
  if @is_on and @swirl == :still and has_shown and not @was_told([:reminder], 10_000) {
    return Observation { kind: :reminder, color: @body() }
  }

  none
}

fn Model.repeat(self) -> Observation? {
  heard = try @last_heard
  is_true = match heard.kind {
    :lasting => @body() == heard.color and @is_settled()
    :wide_cloud => @size() == :wide and @color_of(10) == heard.color
    :huge_cloud => @size() == :huge and @color_of(3) == heard.color
    else => true
  }

  if is_true { return heard }
  if heard.kind == :wide_cloud { return Observation { ..heard, kind: :past_wide_cloud } }
  if heard.kind == :huge_cloud { return Observation { ..heard, kind: :past_huge_cloud } }
  Observation { ..heard, kind: :overtaken }
}

fn Model.should_interrupt(self, speaking: Kind) -> Bool {
  has_body_news = @unguided.should_interrupt(:flash)
  match speaking {
    :lasting | :overtaken | :turning | :burette_empty => @unguided.should_interrupt(speaking)
    :reminder | :huge_cloud => has_body_news
    :wide_cloud => has_body_news or @cloud_due()?.kind == :huge_cloud
    :flash | :lingering | :faded => has_body_news or @cloud_due() is not none
    :past_wide_cloud | :past_huge_cloud => @should_interrupt(:flash)
  }
}

// Each lesson begins this many drops from its end point, and the burette runs out soon after.
table LateLesson | drops_to_go: u32 {
  far            | 60
  near           | 14
  last_drops     | 4
  two_colors     | 8
  fading         | 6
  two_indicators | 8
}

table Tap | microliters_per_second: u32 {
  closed  | 0
  slow    | 20
  trickle | 50
  full    | 500
}

type HalfSeconds = Int where 1 <= it <= 24

// In `attend`, speech is free twice a second. In `wait`, it's busy throughout.
type Move = drop | flow(Tap) | swirl(Swirl) | guide(Bool) | wait(HalfSeconds) | attend(HalfSeconds)

// Generated lists are mostly too short for one pause to meet another.
type Moves = [Move; 24]

fn LateLesson.setup(self) -> Setup {
  // With two indicators, a strong acid is red on both sides of its end point.
  acid = if self == :two_indicators { hydrochloric(0.1) } else { acetic(0.1) }
  Setup {
    sample: [acid, hydroxide(0.1 - F64(@drops_to_go) * 0.0002)],
    sample_microliters: 25_000,
    titrant: [hydroxide(0.1)],
    burette_microliters: (@drops_to_go + 6) * 50,
    drop_microliters: 50,
    indicators: match self {
      :far | :near | :last_drops => [phenolphthalein]
      :two_colors => [thymol_blue]
      :fading => [fading_pink]
      :two_indicators => [methyl_orange, phenolphthalein]
    },
    palette,
  }
}

fn pass_time(edit real: Titration, edit model: Model, ms: Int) {
  real.advance(u32(ms))
  for _ in 0..ms / 10 {
    model.unguided.advance(10)
    model.follow(10)
  }
}

fn listen(edit real: Titration, edit model: Model) {
  heard = model.next()
  expect real.next_observation() == heard
  if heard is some(said) {
    model.told.push(Told { kind: said.kind, at_ms: model.now_ms })
    model.last_heard = said
  }

  expect real.repeat_observation() == model.repeat()
}

fn make_in_both(edit real: Titration, edit model: Model, move: Move) {
  match move {
    :drop => {
      has_fallen = model.unguided.release_drop()
      expect real.release_drop() == has_fallen
      if has_fallen { model.told.retain(each => each.kind == :reminder) }
      model.follow(0)
    }
    :flow(tap) => {
      real.set_flow(tap.microliters_per_second)
      model.unguided.set_flow(tap.microliters_per_second)
    }
    :swirl(swirl) => {
      real.set_swirl(swirl)
      model.unguided.set_swirl(swirl)
      model.swirl = swirl
    }
    :guide(is_on) => {
      real.set_guidance(is_on)
      model.is_on = is_on
      if is_on and model.is_flash_early { model.is_flash_lost = true }
    }
    :wait(halves) => pass_time(edit real, edit model, halves * 500)
    :attend(halves) => for _ in 0..halves {
      listen(edit real, edit model)
      pass_time(edit real, edit model, 500)
    }
  }
}

test "guidance follows its rules, and changes no drop, color or lasting change" (
  lesson: LateLesson,
  is_on: Bool,
  swirl: Swirl,
  moves: Moves,
) {
  set_time_limit(120s)
  setup = lesson.setup()
  var real = Titration.new(setup)
  var model = Model {
    unguided: copy real,
    curve: Curve.new(Solution.new(setup.sample), 25_000_000, Solution.new(setup.titrant)),
    chart: Chart.new(setup.indicators, palette),
  }

  opening: List<Move> = [:guide(is_on), :swirl(swirl), :drop]
  for move in opening + moves[..] {
    make_in_both(edit real, edit model, move)
    expect real.cloud_size() == model.size() and real.repeat_observation() == model.repeat()
    expect Kind.all.all(kind => real.should_interrupt(kind) == model.should_interrupt(kind))
    expect real.drops_released() == model.unguided.drops_released()
    expect real.flask_color() == model.body() and real.pitches() == model.unguided.pitches()
  }
}
