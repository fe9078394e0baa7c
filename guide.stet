// Guidance, which lets the student hear the end point coming. It keeps its times whether it's on or
// off. Like the narrator, it's told only what there is to see.

import ./flashes { Flashes }

// How much of the liquid differs in color from its body. Only `wide` and `huge` are told as clouds.
pub type CloudSize = nothing | patch | wide | huge

pub data Cloud { size: CloudSize, color: Str } where size is :wide | :huge

// News of a flash or a cloud isn't repeated for this long.
const pause_ms = 5000

// The reminder to swirl comes once a patch is this old, and has a longer pause of its own.
const reminder_delay_ms = 3000
const reminder_pause_ms = 10_000

pub type Guide {
  pub readonly is_on: Bool = false,

  // The milliseconds that are left until each kind of news may be told again.
  flash_pause: u16 = 0,
  pub readonly wide_pause: u16 = 0,
  pub readonly huge_pause: u16 = 0,
  reminder_pause: u16 = 0,

  // The milliseconds that are left until the latest patch is old enough for a reminder.
  reminder_delay: u16 = 0,

  // True if the latest flash began during a pause.
  is_flash_early: Bool = false,

  // True if no drop has fallen since the body changed color.
  pub readonly cloud_awaits_drop: Bool = false,

  // True if no drop has fallen since a lasting change, so that swirling can't alter the color.
  pub readonly reminder_awaits_drop: Bool = false,
}

pub fn Guide.new() -> Guide { Guide {} }

pub fn Guide.set_on(edit self, is_on: Bool, edit flashes: Flashes) {
  @is_on = is_on
  @drop_early_flash(edit flashes)
}

pub fn Guide.watch(edit self, elapsed_ms: u16) {
  @flash_pause = @flash_pause.saturating_sub(elapsed_ms)
  @wide_pause = @wide_pause.saturating_sub(elapsed_ms)
  @huge_pause = @huge_pause.saturating_sub(elapsed_ms)
  @reminder_pause = @reminder_pause.saturating_sub(elapsed_ms)
  @reminder_delay = @reminder_delay.saturating_sub(elapsed_ms)
}

// A drop that's released by hand gets its own news.
pub fn Guide.note_drop(edit self, is_by_hand: Bool) {
  (@cloud_awaits_drop, @reminder_awaits_drop) = (false, false)
  if is_by_hand { (@flash_pause, @wide_pause, @huge_pause) = (0, 0, 0) }
}

pub fn Guide.note_body_change(edit self) { @cloud_awaits_drop = true }

pub fn Guide.note_lasting_change(edit self) { @reminder_awaits_drop = true }

// Call this when a patch appears.
pub fn Guide.restart_reminder_delay(edit self) { @reminder_delay = reminder_delay_ms }

pub fn Guide.note_flash_begun(edit self, edit flashes: Flashes) {
  @is_flash_early = @flash_pause > 0
  @drop_early_flash(edit flashes)
}

// An early flash is never said if guidance is on at any moment while it waits. So this is tried
// when a flash begins, and again whenever guidance is switched.
fn Guide.drop_early_flash(self, edit flashes: Flashes) {
  if @is_on and @is_flash_early { flashes.discard_flash() }
}

pub fn Guide.note_flash_told(edit self) { @flash_pause = pause_ms }

pub fn Guide.note_cloud_told(edit self, size: CloudSize) {
  @flash_pause = pause_ms
  @wide_pause = pause_ms
  if size == :huge { @huge_pause = pause_ms }
}

pub fn Guide.note_reminder_told(edit self) { @reminder_pause = reminder_pause_ms }

pub fn Guide.is_cloud_due(self, size: CloudSize) -> Bool {
  if not @is_on or @cloud_awaits_drop { return false }

  match size {
    :nothing | :patch => false
    :wide => @wide_pause == 0
    :huge => @huge_pause == 0
  }
}

pub fn Guide.is_reminder_due(self, is_patch_showing: Bool, is_still: Bool) -> Bool {
  if not @is_on or @reminder_awaits_drop { return false }

  is_still and is_patch_showing and @reminder_delay == 0 and @reminder_pause == 0
}

// Returns true if time alone may change what's due.
pub fn Guide.is_timing(self) -> Bool {
  @flash_pause > 0
    or @wide_pause > 0
    or @huge_pause > 0
    or @reminder_pause > 0
    or @reminder_delay > 0
}
