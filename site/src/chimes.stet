// Rings the charms, and keeps what the page shows in time with what's heard.
import browser
import storage
import ./bracelet { Bracelet, Serial, most_charms }
import ./game { Find }
import ./music { Chime, Cue, Note }
import ./speaker { Speaker }

live muted = storage.slot("muted", false, on.outside_change: apply_mute())
pub live is_muted = @muted.value

// This is the letter of a tune that's sounding.
pub var cue: Cue? = none

var is_medley = false
pub live is_playing = perform.running
pub live is_medley_playing = perform.running and @is_medley

// Each charm swings whenever its count goes up.
pub var strikes = List.filled(most_charms, 0)

pub fn toggle_mute() {
  @muted.set(not @is_muted)
  apply_mute()
}

fn apply_mute() { Speaker.set_muted(@is_muted) }

pub fn strike(serial: Serial) {
  stop()
  join_in(serial)
}

// Rings a charm over whatever is playing.
pub fn join_in(serial: Serial) {
  sound(music.chime_of(serial))
  @strikes[serial] += 1
}

pub fn refuse() {
  stop()
  sound(music.refusal)
}

fn sound(chime: Chime) {
  apply_mute()
  Speaker.play([Note { beat: 0, chime }])
}

pub fn stop() {
  perform.stop()
  Speaker.hush()
  @cue = none
}

// A browser may keep a page that's been left, and would go on with its sound after Back.
task fall_silent_on_leaving {
  window.on_pagehide(event => {
    if not event.persisted { return }
    stop()
    Speaker.silence()
  })
}

pub fn play_tune(notes: List<Note>) { perform(notes) }

// This plays those of the finds that the bracelet can spell.
pub fn play_medley(bracelet: Bracelet, finds: [Find]) {
  perform(music.medley(bracelet, finds), as_medley: true)
}

action perform(notes: List<Note>, as_medley: Bool = false) {
  restart if running

  @is_medley = as_medley
  @cue = none
  Speaker.hush()
  apply_mute()
  Speaker.play(notes)

  // Each wait is measured from the start, so that late timers don't add up.
  start = Clock.monotonic()
  for note in notes {
    await sleep(music.beat_length * note.beat - (Clock.monotonic() - start))
    if note.cue is some(next) {
      @cue = next
      @strikes[next.serial] += 1
    }
  }

  await sleep(music.beat_length * 3)
  @cue = none

  // Stop is about to go, and notes are still waiting if the browser has held the sound up.
  if as_medley { Speaker.hush() }
}
