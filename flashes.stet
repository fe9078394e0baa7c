// Follows the patch where drops land, whose color comes and goes. Only its latest news is kept,
// since a description of a flash is no use once the next has begun.

pub type News = flash(Text) | lingering | faded

// By this age a flash is old news. Either it has gone, or it's lingering.
const flash_ms = 1500

// A student who has heard of a lingering patch or a cloud is waiting for its end, so that news
// keeps longer.
const faded_ms = 10_000

// The numbers are milliseconds since the phase began.
type Phase = quiet | young(Size) | lingering | gone(Size)

pub type Flashes {
  pub readonly is_showing: Bool = false,
  phase: Phase = :quiet,
  pub readonly news: News? = none,

  // True if this patch's cloud has been told, so that its going is news in any phase.
  pub readonly is_awaited: Bool = false,
}
  claim if @is_awaited { @is_showing }

  // News of how a patch ended up is kept only while it's true.
  claim if @news is some(:lingering) { @phase is :lingering }
  claim if @news is some(:faded) { @phase is :gone(_) }
  claim if @phase is :lingering { @is_showing }
  claim if @phase is :gone(_) { not @is_showing }

pub fn Flashes.new() -> Flashes { Flashes {} }

// `color` is the patch's, or none if it looks like the rest of the flask.
pub fn Flashes.watch(edit self, color: Str?, elapsed_ms: u16) {
  was_showing = @is_showing
  @is_showing = color is not none
  if @is_awaited and not @is_showing {
    (@phase, @news, @is_awaited) = (:gone(0), :faded, false)
    return
  }

  if color is some(shown) and not was_showing {
    (@phase, @news) = (:young(0), :flash(shown))
    return
  }

  match @phase {
    :young(age) if age + elapsed_ms < flash_ms => @phase = :young(age + elapsed_ms)
    :young(_) if @is_showing => (@phase, @news) = (:lingering, :lingering)
    :lingering if not @is_showing => (@phase, @news) = (:gone(0), :faded)
    :gone(age) if age + elapsed_ms < faded_ms => @phase = :gone(age + elapsed_ms)
    :young(_) | :gone(_) => @dismiss()
    :lingering | :quiet => {}
  }
}

// Says no more about the present flash, unless a cloud is told later.
pub fn Flashes.dismiss(edit self) { (@phase, @news, @is_awaited) = (:quiet, none, false) }

// A cloud takes the place of a waiting flash, and leaves the student waiting for its patch to go.
pub fn Flashes.note_cloud_told(edit self) {
  @discard_flash()
  @is_awaited = @is_showing
}

// Leaves a waiting flash unsaid. Its patch may still linger and go.
pub fn Flashes.discard_flash(edit self) {
  if @news is some(:flash(_)) { @news = none }
}

pub fn Flashes.take_news(edit self) -> News? { @news.take() }

// Returns true if time alone may bring news, or make it stale.
pub fn Flashes.is_timing(self) -> Bool { @phase is :young(_) | :gone(_) }
