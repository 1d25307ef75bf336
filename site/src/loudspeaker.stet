// The browser's sound, behind a port so that tests can hear what's played.
import browser

pub port Loudspeaker {
  play_note(frequency: F64)
  speak(text: Str, pitch: F64)
}

const note_seconds = 0.3

// A browser allows sound only after a click or a key press, so this is made for the first note.
var audio: AudioContext? = none

fn audio_context() -> AudioContext? {
  if @audio is none and window.supports("AudioContext") { @audio = AudioContext() }
  @audio
}

pub data BrowserLoudspeaker {}

pub BrowserLoudspeaker is Loudspeaker {
  fn play_note(self, frequency: F64) {
    context = audio_context() else return

    now = context.current_time
    tone = OscillatorNode(context, frequency: frequency, type: :triangle)
    volume = GainNode(context)
    volume.gain.set_value_at_time(0.12, now)
    volume.gain.exponential_ramp_to_value_at_time(0.001, now + note_seconds)
    tone.connect(volume)
    volume.connect(context.destination)
    tone.start(now)
    tone.stop(now + note_seconds)
  }

  fn speak(self, text: Str, pitch: F64) {
    if not window.supports("speechSynthesis") { return }

    line = SpeechSynthesisUtterance(text)
    line.lang = "en"
    line.pitch = pitch

    // Without this, the voice would fall behind a fast player.
    window.speech_synthesis.cancel()
    window.speech_synthesis.speak(line)
  }
}
