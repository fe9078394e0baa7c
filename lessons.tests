// Plays generated lessons through the public calls, and checks the rules in NOTES.md.

import ./chart { Indicator }
import ./chemistry { Solute }
import ./flask { Swirl }
import ./narrator { Kind, Observation }
import ./samples {
  acetic, ammonia, fading_pink, hydrochloric, hydroxide, methyl_orange, palette, phenolphthalein,
  phosphoric, thymol_blue,
}
import ./titration { Setup, Titration }

// Each takes only about ten drops to neutralize, so that a few actions reach every color.
type SmallLesson = acetic | phosphoric | ammonia | fading
type MicrolitersPerSecond = Int where 0 <= it <= 200
type TenthsOfSecond = Int where 0 <= it <= 30

// A blink is a few milliseconds, which makes the next action fall between two ticks.
type Blink = u32 where 1 <= it <= 19

type Action =
  | drop
  | flow(MicrolitersPerSecond)
  | swirl(Swirl)
  | guide(Bool)
  | wait(TenthsOfSecond)
  | blink(Blink)
  | listen

fn small_setup(sample: Solute, titrant: Solute, indicators: [Indicator]) -> Setup {
  Setup {
    sample: [sample],
    sample_microliters: 5000,
    titrant: [titrant],
    burette_microliters: 1525,
    drop_microliters: 50,
    indicators,
    palette,
  }
}

fn SmallLesson.setup(self) -> Setup {
  match self {
    :acetic => small_setup(acetic(0.01), hydroxide(0.1), [phenolphthalein])
    :phosphoric => small_setup(phosphoric(0.005), hydroxide(0.1), [methyl_orange, thymol_blue])
    :ammonia => small_setup(ammonia(0.01), hydrochloric(0.1), [thymol_blue])
    :fading => small_setup(acetic(0.01), hydroxide(0.1), [fading_pink])
  }
}

// Takes an action, passing its time in frames, and returns what was heard.
fn act(edit titration: Titration, action: Action, frame_ms: u32 = 10_000) -> Observation? {
  match action {
    :drop => _ = titration.release_drop()
    :flow(rate) => titration.set_flow(u32(rate))
    :swirl(swirl) => titration.set_swirl(swirl)
    :guide(is_on) => titration.set_guidance(is_on)
    :wait(tenths) => {
      var left = u32(tenths * 100)
      while left > 0 {
        frame = min(left, frame_ms)
        titration.advance(frame)
        left -= frame
      }
    }
    :blink(ms) => titration.advance(ms)
    :listen => return titration.next_observation()
  }

  none
}

// Closes the tap on a copy and swirls it. Returns true if the flask has this color throughout.
fn survives_swirling(titration: Titration, color: Str) -> Bool {
  var swirled = copy titration
  swirled.set_flow(0)
  swirled.set_swirl(:vigorous)
  for _ in 0..700 {
    if swirled.flask_color() != color { return false }
    swirled.advance(10)
  }

  true
}

fn changes_heard(edit titration: Titration) -> List<Text> {
  var colors = List<Text>()
  while titration.next_observation() is some(observation) {
    if observation.kind is :lasting | :overtaken { colors.push(observation.color) }
  }

  colors
}

test "a color that's said to stay survives swirling" (lesson: SmallLesson, actions: List<Action>) {
  var titration = Titration.new(lesson.setup())
  for action in actions {
    _ = act(edit titration, action)
    if titration.next_observation() is some(heard) and heard.kind == :lasting {
      expect survives_swirling(titration, heard.color)
    }
  }
}

test "a color that a repeat says will stay survives swirling" (
  lesson: SmallLesson,
  actions: List<Action>,
) {
  // The student stops listening at the first lasting change, and only asks for repeats.
  var titration = Titration.new(lesson.setup())
  while changes_heard(edit titration).is_empty() {
    expect titration.release_drop()
    titration.advance(600_000)
  }

  for action in actions {
    if action is :listen { continue }
    _ = act(edit titration, action)
    heard = titration.repeat_observation() else panic("a lasting change can always be repeated")
    if heard.kind == :lasting { expect survives_swirling(titration, heard.color) }
  }
}

// Closes the tap on a copy and listens, for longer than any patch here takes to mix in. Returns
// true if the student hears that the patch has gone, or that the flask has changed color.
fn hears_outcome(titration: Titration, swirl: Swirl, is_guided: Bool) -> Bool {
  var waiting = copy titration
  waiting.set_flow(0)
  waiting.set_swirl(swirl)
  waiting.set_guidance(is_guided)
  for _ in 0..300 {
    waiting.advance(1000)
    if waiting.next_observation()?.kind is some(:faded | :turning | :lasting) { return true }
  }

  false
}

test "a student who waits after a cloud hears how it ended" (
  lesson: SmallLesson,
  actions: List<Action>,
  swirl: Swirl,
  stays_guided: Bool,
) {
  set_time_limit(120s)
  var titration = Titration.new(lesson.setup())
  titration.set_guidance(true)
  for action in actions {
    heard = act(edit titration, action) else titration.next_observation()
    if heard?.kind is some(:wide_cloud | :huge_cloud) {
      expect hears_outcome(titration, swirl, stays_guided)
    }
  }
}

type Handful = Int where 1 <= it <= 15

test "no reminder follows a lasting change that the last drops bring" (
  lesson: SmallLesson,
  actions: List<Action>,
  last_drops: Handful,
) {
  set_time_limit(120s)
  var titration = Titration.new(lesson.setup()), kinds = List<Kind>()
  ending: List<Action> = [:flow(0), :swirl(:still), :guide(true)]
  for action in actions + ending { _ = act(edit titration, action) }
  _ = changes_heard(edit titration)
  for _ in 0..last_drops { _ = titration.release_drop() }

  for _ in 0..90 {
    titration.advance(1000)
    while titration.next_observation() is some(heard) { kinds.push(heard.kind) }
  }

  if kinds.find(:lasting) is some(at) { expect not kinds[at..].has(:reminder) }
}

test "slow speech tells the same lasting changes as instant speech" (
  lesson: SmallLesson,
  actions: List<Action>,
) {
  var slow = Titration.new(lesson.setup()), slow_heard = List<Text>()
  var instant = copy slow, instant_heard = List<Text>()
  first_color = copy slow.flask_color()
  ending: List<Action> = [:flow(0), :swirl(:vigorous), :wait(30), :wait(30), :wait(30)]
  for action in actions + ending {
    if act(edit slow, action) is some(heard) and heard.kind is :lasting | :overtaken {
      slow_heard.push(heard.color)
    }

    _ = act(edit instant, action)
    instant_heard.append(changes_heard(edit instant))
  }

  expect slow_heard + changes_heard(edit slow) == instant_heard

  // The student ends up knowing the color that's there.
  expect (instant_heard.last() else first_color) == slow.flask_color()
}

test "the reading is the whole drops that were asked for or had time to form" (
  actions: List<Action>,
) {
  var titration = Titration.new(SmallLesson.acetic.setup())
  var single_drops = 0
  var rate = 0
  var nanoliters = 0
  var blinked_ms = 0
  for action in actions {
    _ = act(edit titration, action)
    match action {
      :drop => single_drops += 1
      :flow(next_rate) => rate = next_rate
      :wait(tenths) => nanoliters += rate * tenths * 100
      :blink(ms) => {
        // The tap runs only in whole ticks of 10 ms.
        nanoliters += rate * ((blinked_ms % 10 + ms) / 10 * 10)
        blinked_ms += ms
      }
      :swirl(_) | :guide(_) | :listen => {}
    }

    drops = min(single_drops + nanoliters / 50_000, 30)
    expect titration.drops_released() == drops and titration.delivered_microliters() == drops * 50
  }
}

test "the frame rate changes nothing" (lesson: SmallLesson, actions: List<Action>) {
  var smooth = Titration.new(lesson.setup())
  var jerky = copy smooth
  for action in actions {
    expect act(edit smooth, action, frame_ms: 7) == act(edit jerky, action)
    expect smooth.pitches() == jerky.pitches() and smooth.cloud_size() == jerky.cloud_size()
    expect smooth.drops_released() == jerky.drops_released()
    expect smooth.repeat_observation() == jerky.repeat_observation()
  }
}

// Lets the whole burette trickle into a swirled flask, and returns all that's said.
fn words_for(setup: Setup) -> List<Text> {
  var titration = Titration.new(setup), said = List<Text>()
  titration.set_swirl(:gentle)
  titration.set_flow(10)
  for _ in 0..160 {
    titration.advance(1000)
    if titration.next_observation() is some(heard) { said.push(heard.text()) }
  }

  said
}

test "concentrations that look alike sound alike" {
  // The same amount of acid is in both flasks, at a tenth of the concentration in one.
  strong = small_setup(hydrochloric(0.0105), hydroxide(0.1), [phenolphthalein])
  weak = Setup { ..strong, sample: [hydrochloric(0.00105)], sample_microliters: 50_000 }
  expect words_for(strong) == words_for(weak)
  expect words_for(strong).has("Now pink, and it stays.")
}

test "samples and titrants sound alike over the whole range of strengths" {
  usual = small_setup(hydrochloric(0.0105), hydroxide(0.1), [phenolphthalein])
  factor: u32 = each(10, 100, 1000)
  sample = hydrochloric(0.0105 * F64(factor))
  smaller = Setup { ..usual, sample: [sample], sample_microliters: 5000 / factor }
  both_stronger = Setup { ..usual, sample: [sample], titrant: [hydroxide(0.1 * F64(factor))] }
  said = words_for(usual)
  expect words_for(smaller) == said and words_for(both_stronger) == said
  expect said.has("Flashes pink.") and said.has("The burette is empty.")
}

test "nothing that's said has a number in it" (lesson: SmallLesson, actions: List<Action>) {
  var titration = Titration.new(lesson.setup())
  for action in actions {
    _ = act(edit titration, action)
    while titration.next_observation() is some(heard) {
      expect palette.any(swatch => swatch.name == heard.color)
      expect not heard.text().bytes.any(byte => byte.is_digit())
    }
  }
}
