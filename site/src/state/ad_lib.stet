// The ad lib that's under way.
import ../rules/division { Puppet }
import ../rules/improvisation { Improvisation }
import ../rules/performance { Utterance }
import ./playhouse

var current = Improvisation(playhouse.division)

pub live run = @current.run
pub live spoken = @current.spoken
pub live latest = @current.latest()

pub fn tap(puppet: Puppet) -> Utterance? { @current.tap(puppet) }

pub fn end_word() -> Utterance? { @current.end_word() }

pub fn take_back() { @current.take_back() }

pub fn clear() { @current = Improvisation(playhouse.division) }
