// The ad lib that's under way.
import ./playhouse

pub live run = playhouse.production.ad_lib.run
pub live spoken = playhouse.production.ad_lib.spoken
pub live latest = playhouse.production.ad_lib.latest()

pub fn clear() { playhouse.begin(:ad_lib) }
