// The sounds of wood and beads, made from short sliding tones.
import browser
import ./cues { Cue }

// A tone starts `delay` seconds in, and slides from one pitch to another as it fades.
data Tone { from: F64, to: F64, delay: F64 = 0.0, length: F64, loudness: F64 }

fn tones(cue: Cue) -> List<Tone> {
  match cue {
    :knock => [Tone { from: 320.0, to: 150.0, length: 0.09, loudness: 0.25 }]
    :pop => [Tone { from: 240.0, to: 820.0, length: 0.13, loudness: 0.25 }]
    :clatter => run_of([2300.0, 2900.0, 2550.0, 3100.0], gap: 0.05, length: 0.04, loudness: 0.07)
    :cheer => run_of([440.0, 554.4, 659.3, 880.0], gap: 0.13, length: 0.6, loudness: 0.14)
    :sigh => run_of([440.0, 392.0, 349.2, 293.7], gap: 0.2, length: 0.6, loudness: 0.14)
  }
}

fn run_of(pitches: [F64], gap: F64, length: F64, loudness: F64) -> List<Tone> {
  List.filled_by(pitches.size, at => {
    Tone { from: pitches[at], to: pitches[at], delay: F64(at) * gap, length, loudness }
  })
}

var audio: AudioContext? = none

pub fn play(cue: Cue) {
  // After a reload the rival may move before any click, when a browser doesn't allow sound.
  if @audio is none and window.supports("AudioContext") and has_been_used() {
    @audio = AudioContext()
  }

  context = @audio else return
  for tone in tones(cue) { sound_tone(context, tone) }
}

fn has_been_used() -> Bool {
  not window.supports("UserActivation") or window.navigator.user_activation.has_been_active
}

fn sound_tone(context: AudioContext, tone: Tone) {
  start = context.current_time + tone.delay
  end = start + tone.length
  wave = OscillatorNode(context, type: :triangle)
  wave.frequency.set_value_at_time(tone.from, start)
  wave.frequency.exponential_ramp_to_value_at_time(tone.to, end)
  volume = GainNode(context)
  volume.gain.set_value_at_time(tone.loudness, start)
  volume.gain.exponential_ramp_to_value_at_time(0.001, end)
  wave.connect(volume)
  volume.connect(context.destination)
  wave.start(start)
  wave.stop(end)
}
