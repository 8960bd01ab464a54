// One beat as the receiver hears it, which is what both its lock and the judge go by.
must not panic

import ./gauge { Doubt, Verdict }
import ./pulses { Pulses }

// A beat's pulses, and what the gauge made of the signal's.
pub data HeardBeat { signal: Pulses, sensor: Pulses, doubt: Doubt? }

pub spec fn HeardBeat.verdict_at(self, tick: Int) -> Verdict {
  if @doubt is some(doubt) and doubt.tick == tick { doubt.verdict } else { :sound }
}
