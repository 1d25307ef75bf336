// The performance that's under way.
import ./playhouse

pub live current = playhouse.production.performance
pub live tally = playhouse.play.tally(@current)
