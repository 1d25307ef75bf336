// A note for each tap, and a voice for each word.
import storage
import ../loudspeaker { Loudspeaker }
import ../rules/division { Puppet }
import ../rules/performance { Utterance }

data Voice { note: F64, pitch: F64 }

// The notes are a pentatonic scale, so that any fingering makes a tune.
table voice_of(puppet: Puppet) -> Voice {
  :mouse => Voice { note: 659.25, pitch: 1.9 }
  :fox   => Voice { note: 587.33, pitch: 1.5 }
  :king  => Voice { note: 523.25, pitch: 1.1 }
  :owl   => Voice { note: 440.0, pitch: 0.8 }
  :frog  => Voice { note: 392.0, pitch: 0.4 }
}

live choice = storage.slot("sound", true)
pub live is_on = @choice.value

pub fn toggle() { @choice.set(not @is_on) }

pub fn play_note(puppet: Puppet) {
  if @is_on { Loudspeaker.play_note(voice_of(puppet).note) }
}

// The puppet who began the word says it.
pub fn speak(utterance: Utterance) {
  if not @is_on { return }

  // A voice may spell out a word that's in capitals.
  text = utterance.word.map(word => word.lower_ascii()) else "hmm"
  Loudspeaker.speak(text, voice_of(utterance.taps[0]).pitch)
}
