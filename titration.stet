// A titration that a blind student can perform by ear. The caller keeps the keyboard, the clock,
// the speech and the tones.
//
// Claims are grouped by the rule that they serve. Each group begins with the rule's name, as
// NOTES.md and README.md give it, and the groups are always in the order of README.md's proofs.

// A panic would abort the tutor's program.
must not panic

part neutrality, secrecy, timing

import ./burette { Burette, DropSize, Microliters, nanoliters_per_microliter }
import ./chart { BadColors, Chart, Indicator, Swatch }
import ./chemistry { BadSolution, Ph, Solute, Solution }
import ./curve { Curve }
import ./flask { Flask, Swirl, tick_ms }
import ./guide { Cloud, CloudSize }
import ./narrator { Kind, Narrator, Observation, Sight }

// What the tutor prepares. The unknown may be either the sample, which is in the flask, or the
// titrant, which is in the burette.
pub data Setup {
  sample: List<Solute>,
  sample_microliters: Microliters,
  titrant: List<Solute>,
  burette_microliters: Microliters,
  drop_microliters: Microliters,
  indicators: List<Indicator>,

  // The colors that the student may be told.
  palette: List<Swatch>,
}

pub type BadSetup =
  | bad_sample(BadSolution)
  | bad_titrant(BadSolution)
  | bad_colors(BadColors)
  | empty_flask
  | bad_drop_size

// Explains the problem to the tutor. It quotes no number, since the student may be listening.
export fn BadSetup.message(self) -> Text {
  match self {
    :bad_sample(problem) => "the sample {problem.complaint()}"
    :bad_titrant(problem) => "the titrant {problem.complaint()}"
    :bad_colors(problem) => problem.complaint()
    :empty_flask => "the flask has no sample in it"
    :bad_drop_size => "a drop must have some volume, and fit in the burette"
  }
}

// The frequencies, in hertz, that stand for the acidity of the flask's body and of the patch where
// drops land. They're the same when the flask is evenly mixed.
pub data Pitches { flask: F64, patch: F64 }

pub type Titration {
  curve: Curve,
  chart: Chart,
  narrator: Narrator,
  burette: Burette,
  flask: Flask = Flask.new(),
  swirl: Swirl = :still,

  // Time that has passed, and is too short to have been simulated yet.
  spare_ms: u32 = 0,
}
  // **Whole drops.** The flask holds exactly the drops that have fallen.
  claim @flask.added == Int(@burette.drops_released) * @burette.drop_size * 1000

  // **No false end point.** A change is queued only if no amount of mixing would undo it. `advance`
  // is left out, here and below, because it may do such a thing in each of its ticks.
  claim every method except [advance] {
    @narrator.changes == old @narrator.changes
      or (@narrator.changes == old @narrator.changes + [@flask_color()]
        and @will_keep(@flask_color()))
  }

  // Mixing only moves toward an even flask, and the chemistry stays as it was.
  claim every method {
    @flask.mixed >= old @flask.mixed and @curve == old @curve and @chart == old @chart
  }

  // **Nothing lost.** The flask has the color that was queued last, unless it's on its way to
  // another, which an evenly mixed flask never is.
  claim if @narrator.turning is some(color) {
    color == @flask_color() and not @is_settled()
  } else {
    @narrator.lasting_color() == @flask_color()
  }

  // A change is queued at the first moment that the flask's color is settled, if it has changed
  // since it was last settled, and at no other moment.
  claim every method except [advance] {
    if old @narrator.turning is none and @flask_color() == old @flask_color() {
      @narrator.changes == old @narrator.changes and @narrator.turning is none
    } else if @is_settled() {
      @narrator.changes == old @narrator.changes + [@flask_color()] and @narrator.turning is none
    } else {
      @narrator.changes == old @narrator.changes and @narrator.turning is not none
    }
  }

  // The student can't hear of an end point again without adding a drop.
  claim every method {
    if (old self).is_settled() and @flask.added == old @flask.added {
      @is_settled() and @narrator.changes == old @narrator.changes
    }
  }

  // Nothing leaves the queue, except by being returned to the caller.
  claim every method { @narrator.changes.starts_with(old @narrator.changes) }
  claim every method except [next_observation] {
    @narrator.next_change == old @narrator.next_change
  }

  // **True to life.** The narrator has seen the patch as it is now.
  claim @narrator.flashes.is_showing == (@patch_color() != @flask_color())

  // **Cloud first.** Only a change in the body's color makes clouds wait for a drop, and a later
  // drop ends the wait.
  claim every method except [advance] {
    @narrator.guide.cloud_awaits_drop
      == (@flask_color() != old @flask_color()
        or (old @narrator.guide.cloud_awaits_drop and @flask.added == old @flask.added))
  }

  // Only speech can start a cloud's pause, or make it longer.
  claim every method except [next_observation] {
    @narrator.guide.wide_pause <= old @narrator.guide.wide_pause
      and @narrator.guide.huge_pause <= old @narrator.guide.huge_pause
  }

  // **No endless wait.** The wait that a cloud or a lingering patch begins ends only with news,
  // either that the body has changed color or that the patch has gone. It has ended by the time the
  // flask is evenly mixed.
  claim every method except [advance] {
    if old @narrator.flashes.is_awaited {
      if @flask_color() != old @flask_color() {
        @narrator.has_body_news()
      } else {
        @narrator.flashes.is_awaited or @narrator.flashes.news is some(:faded)
      }
    }
  }

  claim if @flask.is_mixed() { not @narrator.flashes.is_awaited }

  // **Optional guidance.** It never switches itself.
  claim every method except [set_guidance] { @narrator.guide.is_on == old @narrator.guide.is_on }

  // **Hear it again.** Only news changes what there is to repeat.
  claim every method except [next_observation] { @narrator.last_told == old @narrator.last_told }

  // **Any frame rate.** A key that's pressed between two ticks costs no time.
  claim every method except [advance] { @spare_ms == old @spare_ms }

  // **The reminder.** It's held back from each lasting change until a later drop, and so only while
  // swirling couldn't change the color.
  claim every method except [advance] {
    @narrator.guide.reminder_awaits_drop
      == (@narrator.changes.size > old @narrator.changes.size
        or (old @narrator.guide.reminder_awaits_drop and @flask.added == old @flask.added))
  }

  claim if @narrator.guide.reminder_awaits_drop { @is_settled() }

  // **The empty burette.** It counts as told only once the caller has been given the news.
  claim every method except [next_observation] {
    @narrator.is_empty_told == old @narrator.is_empty_told
  }

// Returns true if the flask has this color now, and at every stage until it's evenly mixed.
spec fn Titration.will_keep(self, color: Str) -> Bool {
  every dose in @flask.mixed..=@flask.added { @chart.color_at(@curve.ph_at(dose)) == color }
}

// Returns true if no other color lies between the flask's pH and the one that mixing will end at.
spec fn Titration.is_settled(self) -> Bool {
  now = @curve.ph_at(@flask.mixed)
  end = @curve.ph_at(@flask.added)
  every ph in min(now, end)..=max(now, end) { @chart.color_at(ph) == @flask_color() }
}

spec fn Titration.patch_color(self) -> Str { @part_color(100) }

// Returns the color that one of this many parts would show, if it held all the titrant that hasn't
// spread.
spec fn Titration.part_color(self, parts: u8) -> Str {
  dose = @flask.mixed + (@flask.added - @flask.mixed) * parts
  @chart.color_against(@curve.ph_at(dose), @curve.ph_at(@flask.mixed))
}

spec fn Titration.has_huge_cloud(self) -> Bool { @part_color(3) != @flask_color() }

spec fn Titration.has_wide_cloud(self) -> Bool {
  not @has_huge_cloud() and @part_color(10) != @flask_color()
}

// Returns true if there's a cloud of the size and color that an observation gives.
spec fn Titration.has_cloud(self, heard: Observation) -> Bool {
  (heard.kind == :wide_cloud and @has_wide_cloud() and heard.color == @part_color(10))
    or (heard.kind == :huge_cloud and @has_huge_cloud() and heard.color == @part_color(3))
}

spec fn Titration.is_cloud_due(self) -> Bool {
  guide = @narrator.guide
  guide.is_on
    and not guide.cloud_awaits_drop
    and ((@has_huge_cloud() and guide.huge_pause == 0)
      or (@has_wide_cloud() and guide.wide_pause == 0))
}

spec fn Titration.is_burette_empty(self) -> Bool {
  (@burette.drops_released + 1) * @burette.drop_size > @burette.capacity
}

// Begins with the tap closed, the flask still and guidance off.
export fn Titration.new(setup: Setup) -> Titration fails BadSetup {
  // **Whole drops.**
  claim if succeeds {
    result.drops_released() == 0
      and result.burette.drop_size == setup.drop_microliters
      and result.burette.capacity == setup.burette_microliters
  }

  // **Nothing lost.** The color that the flask begins with isn't a change.
  claim if succeeds { result.narrator.changes.size == 1 }

  // **Cloud first.** Nothing holds the first cloud back.
  claim if succeeds {
    not result.narrator.guide.cloud_awaits_drop
      and result.narrator.guide.wide_pause == 0
      and result.narrator.guide.huge_pause == 0
  }

  // **Optional guidance.**
  claim if succeeds { not result.narrator.guide.is_on }

  // **Hear it again.**
  claim if succeeds { result.narrator.last_told is none }

  sample = Solution.new(setup.sample) catch problem { fail BadSetup.bad_sample(problem) }
  titrant = Solution.new(setup.titrant) catch problem { fail BadSetup.bad_titrant(problem) }
  if setup.sample_microliters == 0 { fail :empty_flask }
  drop_size = DropSize.of(setup.drop_microliters) else fail :bad_drop_size
  if drop_size > setup.burette_microliters { fail :bad_drop_size }
  chart = Chart.new(setup.indicators, setup.palette) catch problem {
    fail BadSetup.bad_colors(problem)
  }

  curve = Curve.new(sample, Int(setup.sample_microliters) * nanoliters_per_microliter, titrant)
  narrator = Narrator.new(chart.color_at(curve.ph_at(0)))
  Titration { curve, chart, narrator, burette: Burette.new(setup.burette_microliters, drop_size) }
}

// Releases one drop at once. Returns false if the burette is empty.
export fn Titration.release_drop(edit self) -> Bool {
  // **Whole drops.**
  claim result == (old @delivered_microliters() + @burette.drop_size <= @burette.capacity)
  claim @drops_released() == old @drops_released() + if result { 1 } else { 0 }

  // **Cloud first.** A drop by hand that leaves a cloud is news, whatever was said before.
  claim if result and @narrator.guide.is_on and @cloud_size() is :wide | :huge { @is_cloud_due() }

  @take_step(:drop_by_hand) == 1
}

// Opens the tap, so that drops form and fall as time passes. A flow of 0 closes it.
export fn Titration.set_flow(edit self, microliters_per_second: u32) {
  @burette.set_flow(microliters_per_second)
}

export fn Titration.set_swirl(edit self, swirl: Swirl) {
  // **Any frame rate.** A program may repeat this call in every frame, and lose nothing.
  claim self == Titration { ..old self, swirl }

  @swirl = swirl
}

// Switches guidance, which warns the student that the end point is near.
export fn Titration.set_guidance(edit self, is_on: Bool) {
  // **Optional guidance.**
  claim @narrator.guide.is_on == is_on

  @narrator.set_guidance(is_on)
}

// Lets time pass. The outcome is the same however the time is divided among calls.
export fn Titration.advance(edit self, milliseconds: u32) {
  // **Any frame rate.** Every tick that's due has its effect, and no millisecond is lost.
  claim @on_the_tick() == after_ticks((old self).on_the_tick(), (old @spare_ms + milliseconds) / 10)
  claim @spare_ms == (old @spare_ms + milliseconds) % 10

  due = Int(@spare_ms) + milliseconds
  @spare_ms = u32(due % tick_ms)
  for done in 0..due / tick_ms {
    invariant @on_the_tick() == after_ticks((old self).on_the_tick(), done)
    invariant @flask.added >= old @flask.added
    invariant if (old self).is_settled() and @flask.added == old @flask.added {
      @is_settled() and @narrator.changes == old @narrator.changes
    }

    if @is_at_rest() {
      proof rest_goes_on((old self).on_the_tick(), self, done, due / tick_ms)
      break
    }

    spec before = @on_the_tick()
    @tick()

    // Without this step, the invariant takes the prover's longer search.
    prove ticked(before) == @on_the_tick()
  }
}

// Returns the most important thing that hasn't been said, or none. Call it whenever speech is free,
// and speak the result at once, since it's worded for this moment and won't be news again.
export fn Titration.next_observation(edit self) -> Observation? {
  spec tells_body_news = result is some(heard) and heard.kind is :lasting | :overtaken | :turning
  spec tells_empty = result is some(heard) and heard.kind == :burette_empty
  spec tells_greater_news = tells_body_news or tells_empty
  spec tells_cloud = result is some(heard) and heard.kind is :wide_cloud | :huge_cloud
  spec tells_huge = result is some(heard) and heard.kind == :huge_cloud
  spec tells_faded = result is some(heard) and heard.kind == :faded
  spec tells_reminder = result is some(heard) and heard.kind == :reminder

  // **No false end point.**
  claim if result is some(heard) and heard.kind == :lasting {
    @will_keep(heard.color) and @narrator.next_change == @narrator.changes.size
  }

  // **Nothing lost.** The oldest change that's waiting comes before anything else, and only once.
  claim if old @narrator.next_change < @narrator.changes.size {
    result is some(heard)
      and heard.kind is :lasting | :overtaken
      and heard.color == @narrator.changes[old @narrator.next_change]
      and @narrator.next_change == old @narrator.next_change + 1
  } else {
    @narrator.next_change == old @narrator.next_change
      and if result is some(heard) { heard.kind is not :lasting | :overtaken }
  }

  claim @narrator.changes == old @narrator.changes

  // The last change is always said to stay if it will, as it must in an evenly mixed flask.
  claim if (@is_settled() or @flask.is_mixed())
      and old @narrator.next_change == @narrator.changes.size - 1 {
    result is some(heard) and heard.kind == :lasting
  }

  // **No false cue.** A student who hears that the patch has gone can safely judge the next drop.
  claim if result is some(heard) and heard.kind == :faded { @will_keep(heard.color) }

  // **True to life.** What's said of the present is what there is to see.
  claim if result is some(heard) {
    match heard.kind {
      :lasting => heard.color == @flask_color() and @is_settled()
      :turning => heard.color == @flask_color() and not @is_settled()
      :burette_empty => heard.color == @flask_color() and @is_burette_empty()
      :lingering => heard.color == @patch_color() and heard.color != @flask_color()
      :faded => heard.color == @patch_color() and heard.color == @flask_color()
      :wide_cloud => heard.color == @part_color(10) and @has_wide_cloud()
      :huge_cloud => heard.color == @part_color(3) and @has_huge_cloud()
      :reminder =>
        heard.color == @flask_color() and heard.color != @patch_color() and @swirl == :still
      :overtaken | :flash => true                   // These are about the past.
      :past_wide_cloud | :past_huge_cloud => false  // These are never news.
    }
  }

  // **Cloud first.** A cloud is told only if it's due, and then only greater news comes before it.
  claim if (old self).is_cloud_due() { tells_cloud or tells_greater_news } else { not tells_cloud }

  // A cloud pauses those of its size or smaller for five seconds, and other news pauses none.
  claim @narrator.guide.wide_pause
    == if tells_cloud { 5000 } else { old @narrator.guide.wide_pause }
  claim @narrator.guide.huge_pause == if tells_huge { 5000 } else { old @narrator.guide.huge_pause }

  // **No endless wait.** A cloud begins the wait, and only greater news comes before its end.
  claim if tells_cloud { @narrator.flashes.is_awaited }
  claim if (old self).narrator.has_body_news() { tells_body_news }
  claim if old @narrator.flashes.news is some(:faded) {
    tells_faded or (tells_greater_news and @narrator.flashes.news is some(:faded))
  }

  // **Optional guidance.**
  claim if tells_cloud or tells_reminder { @narrator.guide.is_on }

  // **Hear it again.**
  claim @narrator.last_told == if result is none { old @narrator.last_told } else { result }

  // **The reminder.** It isn't told while it's held back, and only news of the body cuts it short.
  claim if tells_reminder { not @narrator.guide.reminder_awaits_drop }
  claim (old self).should_interrupt(:reminder) == tells_body_news

  // **The empty burette.** It's told once, before speech falls silent.
  claim @narrator.is_empty_told == (old @narrator.is_empty_told or tells_empty)
  claim if old @narrator.is_empty_told { not tells_empty }
  claim if result is none and @is_burette_empty() { @narrator.is_empty_told }

  sight = look(@burette, @flask, @curve, @chart)
  cloud = cloud_to_tell(@narrator.guide.is_on, @flask, @curve, @chart)
  @narrator.next(sight, cloud, is_still: @swirl == :still)
}

// Returns the last observation again, for a student who missed it, or none if there hasn't been
// one. Speak it at once. A lasting change that more drops have undone, or are about to, comes back
// as `overtaken`. A cloud that's no longer there, with that size and color, comes back as
// `past_wide_cloud` or `past_huge_cloud`.
export fn Titration.repeat_observation(self) -> Observation? {
  // **No false end point.**
  claim if result is some(heard) and heard.kind == :lasting { @will_keep(heard.color) }

  // **True to life.**
  claim if result is some(heard) and heard.kind is :wide_cloud | :huge_cloud { @has_cloud(heard) }

  // **Hear it again.** A student who has missed something is never told that there was nothing.
  claim (result is none) == (@narrator.last_told is none)

  // The answer is what was told last, but in the past tense if it would break one of the first two
  // claims.
  claim if @narrator.last_told is some(told) and result is some(heard) {
    heard.color == told.color
      and heard.kind == match told.kind {
        :lasting if not (told.color == @flask_color() and @is_settled()) => :overtaken
        :wide_cloud if not @has_cloud(told) => :past_wide_cloud
        :huge_cloud if not @has_cloud(told) => :past_huge_cloud
        else => told.kind
      }
  }

  @narrator.repeat(@sight(), @cloud())
}

// Returns true if the observation that's being spoken should be cut short for the next one. It
// never does for a lasting change.
export fn Titration.should_interrupt(self, speaking: Kind) -> Bool {
  // **Nothing lost.**
  claim if speaking is :lasting | :overtaken | :burette_empty { not result }

  // A lasting change never waits for news of a passing color to finish.
  claim if speaking is not :lasting | :overtaken | :burette_empty {
    result or @narrator.next_change == @narrator.changes.size
  }

  // **Cloud first.**
  claim if @is_cloud_due()
      and speaking is :flash | :lingering | :faded | :past_wide_cloud | :past_huge_cloud {
    result
  }

  claim if @is_cloud_due() and @has_huge_cloud() and speaking == :wide_cloud { result }

  cloud = cloud_to_tell(@narrator.guide.is_on, @flask, @curve, @chart)
  @narrator.should_interrupt(speaking, cloud)
}

// Returns the color that the body of the flask has now, whether or not it will last.
export fn Titration.flask_color(self) -> Str {
  // **Secret unknown.** The other claims take this as what there is to see, so a hint mustn't be
  // added to it.
  claim result == @chart.color_at(@curve.ph_at(@flask.mixed))

  @chart.color_at(@curve.ph_at(@flask.mixed))
}

// Returns how far the color of the drops reaches now, whether or not guidance is on.
export fn Titration.cloud_size(self) -> CloudSize {
  // **No false cue.** Titrant that could still change the flask's color always shows.
  claim if result == :nothing { @will_keep(@flask_color()) }

  // **True to life.**
  claim match result {
    :huge => @has_huge_cloud()
    :wide => @has_wide_cloud()
    :patch => not @has_huge_cloud() and not @has_wide_cloud() and @part_color(100) != @flask_color()
    :nothing =>
      not @has_huge_cloud() and not @has_wide_cloud() and @part_color(100) == @flask_color()
  }

  if @cloud() is some(cloud) { return cloud.size }
  if @narrator.flashes.is_showing { :patch } else { :nothing }
}

export fn Titration.drops_released(self) -> u32 { @burette.drops_released }

// Returns the burette's reading.
export fn Titration.delivered_microliters(self) -> Microliters {
  // **Whole drops.**
  claim result == Int(@drops_released()) * @burette.drop_size and result * 1000 == @flask.added
  claim result <= @burette.capacity

  @burette.delivered()
}

export fn Titration.pitches(self) -> Pitches {
  Pitches {
    flask: pitch_of(@curve.ph_at(@flask.mixed)),
    patch: pitch_of(@curve.ph_at(@flask.patch_dose())),
  }
}

fn Titration.tick(edit self) {
  // **Cloud first.** A cloud's pause runs down in real time, whether guidance is on or off.
  claim @narrator.guide.wide_pause == max(Int(old @narrator.guide.wide_pause) - 10, 0)
  claim @narrator.guide.huge_pause == max(Int(old @narrator.guide.huge_pause) - 10, 0)

  _ = @take_step(:tick)
}

// These are the two ways in which the flask can change.
table Step     | elapsed_ms: u16 {
  drop_by_hand | 0
  tick         | tick_ms
}

// Returns how many drops fell. The burette's part is in here too, since a method can't be called
// while a drop has left the burette and isn't yet in the flask. It's inline so that each caller
// gets only its own branch.
inline fn Titration.take_step(edit self, step: Step) -> u32 {
  drops = match step {
    :drop_by_hand => @burette.release(1)
    :tick => {
      @flask.mix(@swirl)
      @burette.run(tick_ms)
    }
  }

  if drops > 0 { @narrator.note_drop(is_by_hand: step == :drop_by_hand) }
  @flask.add(volume_of(drops, @burette.drop_size))
  @narrator.watch(look(@burette, @flask, @curve, @chart), step.elapsed_ms)
  drops
}

// This and the cloud are all that the narrator ever learns of the chemistry. They take fields so
// that their colors don't borrow the whole titration, which would keep the narrator from changing.
fn look(burette: Burette, flask: Flask, curve: Curve, chart: Chart) -> Sight {
  // **No false end point.**
  claim if result.will_last {
    every dose in flask.mixed..=flask.added { chart.color_at(curve.ph_at(dose)) == result.flask }
  }

  // The pH never turns back, so mixing passes through only those between this one and the last.
  ph = curve.ph_at(flask.mixed)
  Sight {
    flask: chart.color_at(ph),
    patch: chart.color_against(curve.ph_at(flask.patch_dose()), ph),
    will_last: chart.is_one_color(ph, curve.ph_at(flask.added)),
    is_burette_empty: burette.is_empty(),
  }
}

// Returns the wide or huge cloud, if there is one. No tick needs it, so it isn't part of `look`.
fn cloud_in(flask: Flask, curve: Curve, chart: Chart) -> Cloud? {
  ph = curve.ph_at(flask.mixed)
  body = chart.color_at(ph)
  third = chart.color_against(curve.ph_at(flask.huge_dose()), ph)
  if third != body { return Cloud { size: :huge, color: third } }

  tenth = chart.color_against(curve.ph_at(flask.wide_dose()), ph)
  if tenth != body { Cloud { size: :wide, color: tenth } } else { none }
}

// Only guidance tells of clouds, so no other lesson pays for working one out in each frame.
fn cloud_to_tell(is_guided: Bool, flask: Flask, curve: Curve, chart: Chart) -> Cloud? {
  if is_guided { cloud_in(flask, curve, chart) } else { none }
}

fn Titration.sight(self) -> Sight { look(@burette, @flask, @curve, @chart) }
fn Titration.cloud(self) -> Cloud? { cloud_in(@flask, @curve, @chart) }

// Returns true if a tick would change nothing.
fn Titration.is_at_rest(self) -> Bool {
  not @burette.is_flowing() and @flask.is_mixed() and not @narrator.is_timing()
}

fn volume_of(drops: u32, drop_size: DropSize) -> Int {
  require drops <= u32.max_value() / drop_size

  Int(drops) * drop_size * nanoliters_per_microliter
}

// Neutral is concert A, and four units of pH make an octave. The pH is rounded to a tenth first, or
// the opening tone would give the concentration away.
fn pitch_of(ph: Ph) -> F64 {
  tenths = (ph + 5).floor_div(10)
  440.0 * (F64(tenths - 70) / 40.0).exp2()
}
