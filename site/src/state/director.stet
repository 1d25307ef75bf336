// What is happening on the stage.
import ../rules/alphabet { Word }
import ../rules/troupe
import ./playhouse
import ./rehearsal

pub data Speech { spoken: Word?, wanted: Word? }

pub live speech: Speech? = Speech {
  spoken: troupe.say_word(playhouse.division, rehearsal.studied_word),
  wanted: rehearsal.studied_word,
}
