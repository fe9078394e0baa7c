// Decides what to say about the flask, and in what order. This module is told only the names of
// colors. It imports nothing that knows a concentration, a pH or a volume, so it can't give one
// away.

import ./flashes { Flashes }
import ./guide { Cloud, Guide }

// What there is to see at one moment.
pub data Sight {
  // The color of the body of the liquid.
  flask: Str,

  // The color of the patch where drops land, or of its rim if it has the body's color.
  patch: Str,

  // True if the body's color would stay, however long the flask was swirled, so long as no drop
  // fell.
  will_last: Bool,
  is_burette_empty: Bool,
}

fn Sight.stays(self, color: Str) -> Bool { @will_last and @flask == color }

// Add a new kind at the end, since C knows each by its position.
pub type Kind =
  // The whole flask has changed to this color, and swirling won't take it away.
  | lasting
  // The same, but it's being told late, and more drops have already undone it or are about to.
  | overtaken
  // The body of the flask has reached this color, on its way to another.
  | turning
  // No more drops can fall. The color is the body's.
  | burette_empty
  // This color has appeared where the drops land.
  | flash
  // The patch where the drops land is slow to fade, and has this color now.
  | lingering
  // A patch that lingered, or whose cloud was told, has gone. The flask has this color as before,
  // and keeps it until another drop falls.
  | faded
  // A tenth of the liquid has this color now. It's told only with guidance.
  | wide_cloud
  // The same, for a third of the liquid.
  | huge_cloud
  // The patch is slow to fade in a flask that's still. The color is the body's. It's told only with
  // guidance.
  | reminder
  // The wide cloud that was told had this color, but has gone or changed. It's only ever a repeat.
  | past_wide_cloud
  // The same, for a huge cloud.
  | past_huge_cloud

pub data Observation { kind: Kind, color: Text }

// Returns a few words of English to speak.
export fn Observation.text(self) -> Text {
  match @kind {
    :lasting => "Now {@color}, and it stays."
    :overtaken => "Earlier, it was all {@color}."
    :turning => "Turning {@color}."
    :burette_empty => "The burette is empty."
    :flash => "Flashes {@color}."
    :lingering => "Patch lingering, {@color}."
    :faded => "Patch gone, still {@color}."
    :wide_cloud => "Wide cloud, {@color}."
    :huge_cloud => "Huge cloud, {@color}."
    :reminder => "Swirl the flask."
    :past_wide_cloud => "Earlier, a wide cloud, {@color}."
    :past_huge_cloud => "Earlier, a huge cloud, {@color}."
  }
}

pub type Narrator {
  // The color that the flask began with, and then each lasting change. Nothing is ever removed, and
  // `next_change` is the first that hasn't been told.
  pub readonly changes: List<Text>,
  pub readonly next_change: Size = 1,

  // The color that the body of the flask is passing through, if it has left the last of `changes`.
  pub readonly turning: Text? = none,
  is_turning_told: Bool = false,
  pub readonly is_empty_told: Bool = false,
  pub readonly flashes: Flashes = Flashes.new(),
  pub readonly guide: Guide = Guide.new(),
  pub readonly last_told: Observation? = none,
} where 1 <= next_change <= changes.size

pub fn Narrator.new(color: Str) -> Narrator { Narrator { changes: [color] } }

pub fn Narrator.set_guidance(edit self, is_on: Bool) { @guide.set_on(is_on, edit @flashes) }

// Call this when drops have fallen, and then call `watch`.
pub fn Narrator.note_drop(edit self, is_by_hand: Bool) { @guide.note_drop(is_by_hand) }

// Call this whenever time has passed, or the sight may have changed.
pub fn Narrator.watch(edit self, sight: Sight, elapsed_ms: u16) {
  @guide.watch(elapsed_ms)
  @watch_patch(sight, elapsed_ms)

  // This comes last, so that a change in the body's color dismisses even a flash that's just begun.
  @watch_body(sight)
}

fn Narrator.watch_patch(edit self, sight: Sight, elapsed_ms: u16) {
  was_showing = @flashes.is_showing
  @flashes.watch(if sight.patch == sight.flask { none } else { sight.patch }, elapsed_ms)
  if @flashes.is_showing and not was_showing {
    @guide.note_flash_begun(edit @flashes)
    @guide.restart_reminder_delay()
  }
}

// Every new color begins as `turning`, and becomes a lasting change as soon as it will last, which
// may be at once.
fn Narrator.watch_body(edit self, sight: Sight) {
  if sight.flask != @body_color() {
    @turning = sight.flask
    @is_turning_told = false
    @guide.note_body_change()

    // A flash that has spread to the whole flask didn't fade, and is no longer the news.
    @flashes.dismiss()
  }

  if sight.will_last and @turning is not none {
    @turning = none
    @changes.push(sight.flask)
    @guide.note_lasting_change()
  }
}

// Returns the most important thing that hasn't been said yet, worded for how the flask looks now.
pub fn Narrator.next(edit self, sight: Sight, cloud: Cloud?, is_still: Bool) -> Observation? {
  news = try @take_news(sight, cloud, is_still)
  @last_told = news
  news
}

// Returns what was told last. A color that no longer stays, or a cloud that's no longer there, is
// put in the past tense.
pub fn Narrator.repeat(self, sight: Sight, cloud: Cloud?) -> Observation? {
  told = try @last_told
  kind: Kind = match told.kind {
    :lasting if not sight.stays(told.color) => :overtaken
    :wide_cloud if cloud != Cloud { size: :wide, color: told.color } => :past_wide_cloud
    :huge_cloud if cloud != Cloud { size: :huge, color: told.color } => :past_huge_cloud
    else => told.kind
  }

  Observation { ..told, kind }
}

fn Narrator.take_news(edit self, sight: Sight, cloud: Cloud?, is_still: Bool) -> Observation? {
  if @changes.get(@next_change) is some(color) {
    @next_change += 1
    is_current = @next_change == @changes.size and sight.stays(color)
    return Observation { kind: if is_current { :lasting } else { :overtaken }, color }
  }

  if @turning is some(color) and not @is_turning_told {
    @is_turning_told = true
    return Observation { kind: :turning, color }
  }

  if sight.is_burette_empty and not @is_empty_told {
    @is_empty_told = true
    return Observation { kind: :burette_empty, color: sight.flask }
  }

  if @due_cloud(cloud) is some(due) {
    @guide.note_cloud_told(due.size)
    @flashes.note_cloud_told()
    kind: Kind = if due.size == :huge { :huge_cloud } else { :wide_cloud }
    return Observation { kind, color: due.color }
  }

  match @flashes.take_news() {
    some(:flash(color)) => {
      @guide.note_flash_told()
      Observation { kind: :flash, color }
    }
    some(:lingering) => Observation { kind: :lingering, color: sight.patch }
    some(:faded) => Observation { kind: :faded, color: sight.flask }
    none if @guide.is_reminder_due(@flashes.is_showing, is_still) => {
      @guide.note_reminder_told()
      Observation { kind: :reminder, color: sight.flask }
    }
    none => none
  }
}

// Returns true if what's waiting is worth cutting short an observation of this kind.
pub fn Narrator.should_interrupt(self, speaking: Kind, cloud: Cloud?) -> Bool {
  has_body_news = @has_body_news()
  match speaking {
    // These are only said once, so cutting one short would lose it.
    :lasting | :overtaken | :burette_empty => false
    :turning => @next_change < @changes.size
    :huge_cloud | :reminder => has_body_news
    :wide_cloud => has_body_news or @due_cloud(cloud)?.size == :huge
    :flash | :lingering | :faded | :past_wide_cloud | :past_huge_cloud =>
      has_body_news or @due_cloud(cloud) is not none
  }
}

fn Narrator.due_cloud(self, cloud: Cloud?) -> Cloud? {
  from cloud

  if cloud is some(seen) and @guide.is_cloud_due(seen.size) { seen } else { none }
}

// Returns true if a change in the whole flask's color is waiting to be told.
pub fn Narrator.has_body_news(self) -> Bool {
  @next_change < @changes.size or (@turning is not none and not @is_turning_told)
}

// Returns true if time alone may change what there is to say.
pub fn Narrator.is_timing(self) -> Bool { @flashes.is_timing() or @guide.is_timing() }

pub spec fn Narrator.differs_only_in_guide(self, other: Narrator) -> Bool {
  self == Narrator { ..other, guide: @guide }
}

pub fn Narrator.lasting_color(self) -> Str { @changes[@changes.size - 1] }

fn Narrator.body_color(self) -> Str {
  if @turning is some(color) { color } else { @lasting_color() }
}
