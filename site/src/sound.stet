// The game's few sounds, which are all made from plain tones.
import browser
import storage
import ./rules/board { Board }
import ./rules/grid { Side }
import ./saving

const muted_key = "muted"

live muted = storage.slot(muted_key, false, shows_notice: false)
pub live is_on = not @muted.value

// A browser allows sound only after a click or a key press, so this is made for the first note.
var audio: AudioContext? = none

pub fn switch() { saving.set_slot(@muted, muted_key, @is_on) }

// Each statue that turned lands with a thud, which is deeper for a wider one. A stopped one knocks.
pub fn land(board: Board, side: Side) {
  for statue in board.statues {
    if board.outcome(statue, side) == :turns {
      pitch = 260.0 / F64(statue.width + 1)
      strike(Note { pitch, last_pitch: pitch * 0.45, seconds: 0.3, volume: 0.3 })
    } else {
      strike(Note { pitch: 620.0, last_pitch: 330.0, seconds: 0.07, volume: 0.16 })
    }
  }
}

pub fn celebrate() {
  for i, pitch in [293.66, 392.0, 440.0, 587.33] {
    strike(Note {
      pitch,
      last_pitch: pitch,
      seconds: 1.3,
      volume: 0.12,
      delay: 0.2 + 0.13 * F64(i),
    })
  }
}

data Note { pitch: F64, last_pitch: F64, seconds: F64, volume: F64, delay: F64 = 0.0 }

fn strike(note: Note) {
  if not @is_on { return }
  if @audio is none and window.supports("AudioContext") { @audio = AudioContext() }
  context = @audio else return
  start = context.current_time + note.delay
  end = start + note.seconds

  tone = OscillatorNode(context, type: :triangle)
  tone.frequency.set_value_at_time(note.pitch, start)
  tone.frequency.exponential_ramp_to_value_at_time(note.last_pitch, end)
  volume = GainNode(context)
  volume.gain.set_value_at_time(note.volume, start)
  volume.gain.exponential_ramp_to_value_at_time(0.001, end)
  tone.connect(volume)
  volume.connect(context.destination)
  tone.start(start)
  tone.stop(end)
}
