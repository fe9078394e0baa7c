// Follows the patch where drops land, whose color comes and goes. Only its latest news is kept,
// since a description of a flash is no use once the next has begun.

pub type News = flash(Text) | lingering | faded

// By this age a flash is old news. Either it has gone, or it's lingering.
const flash_ms = 1500

// A student who has heard of a lingering patch or a cloud is waiting for its end, so that news
// keeps longer.
const faded_ms = 10_000

// What's being timed, if anything. The numbers are milliseconds since the patch appeared, or since
// it went.
type Timer = stopped | since_flash(Size) | since_faded(Size)

pub type Flashes {
  pub readonly is_showing: Bool = false,

  // True if the patch's going will be news, because it has lingered or its cloud has been told.
  pub readonly is_awaited: Bool = false,
  pub readonly news: News? = none,
  timer: Timer = :stopped,
}
  claim if @is_awaited { @is_showing }

  // News of how a patch ended up is kept only while it's true.
  claim if @news is some(:lingering) { @is_awaited }
  claim if @news is some(:faded) { @timer is :since_faded(_) }
  claim if @timer is :since_faded(_) { not @is_showing }

pub fn Flashes.new() -> Flashes { Flashes {} }

// `color` is the patch's, or none if it looks like the rest of the flask.
pub fn Flashes.watch(edit self, color: Str?, elapsed_ms: u16) {
  match color {
    some(shown) if not @is_showing => self = Flashes {
      is_showing: true,
      news: :flash(shown),
      timer: :since_flash(0),
    }
    none if @is_awaited => self = Flashes { news: :faded, timer: :since_faded(0) }
    else => {
      @is_showing = color is not none
      @run_timer(elapsed_ms)
    }
  }
}

fn Flashes.run_timer(edit self, elapsed_ms: u16) {
  match @timer {
    :since_flash(age) if age + elapsed_ms < flash_ms => @timer = :since_flash(age + elapsed_ms)
    :since_flash(_) if @is_showing => (@timer, @news, @is_awaited) = (:stopped, :lingering, true)
    :since_faded(age) if age + elapsed_ms < faded_ms => @timer = :since_faded(age + elapsed_ms)
    :since_flash(_) | :since_faded(_) => @dismiss()
    :stopped => {}
  }
}

// Says no more about the present flash, unless a cloud is told later.
pub fn Flashes.dismiss(edit self) { (@timer, @news, @is_awaited) = (:stopped, none, false) }

// A cloud takes the place of a waiting flash, and leaves the student waiting for its patch to go.
pub fn Flashes.note_cloud_told(edit self) {
  @discard_flash()
  @is_awaited = @is_showing
}

// Leaves a waiting flash unsaid. Its patch may still linger and go.
pub fn Flashes.discard_flash(edit self) {
  if @news is some(:flash(_)) { @news = none }
}

pub fn Flashes.take_news(edit self) -> News? { @news.take() }

// Returns true if time alone may bring news, or make it stale.
pub fn Flashes.is_timing(self) -> Bool { @timer is not :stopped }
