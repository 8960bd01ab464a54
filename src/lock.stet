// Decides when the receiver may claim a lock.
must not panic

const pictures_needed = 5

// What the receiver knows at one tick.
pub data Observation {
  is_lined_up: Bool,
  picture_began: Bool,
  pulses_match: Bool,  // whether the signal's last pulse and the sensor's were for the same line
}

type Starts = Int where 0 <= it <= pictures_needed + 1

pub type Lock {
  pub readonly starts: Starts = 0,  // pictures begun since the discs were last out of line
  is_won: Bool = false,
  history: ProofOnly<List<Observation>> = proof_only([]),
}
  claim @starts == min(starts_since_slip(@history), pictures_needed + 1)
  claim @is_won == is_earned(@history)

pub fn Lock.new() -> Lock { Lock {} }

pub fn Lock.observe(edit self, now: Observation) {
  claim @history == old @history + [now]

  // One tick out of line withdraws the lock.
  claim if not now.is_lined_up { not @is_claimed() }

  if not now.is_lined_up {
    @starts = 0
  } else if now.picture_began and @starts <= pictures_needed {
    @starts += 1
  }

  // Until both discs have given the pulse that ends the last picture, one's angle is only a guess.
  @is_won = @starts > pictures_needed and (@is_won or now.pulses_match)
  @history = proof_only(@history + [now])
}

pub fn Lock.is_claimed(self) -> Bool {
  claim result == is_earned(@history)

  // A lock never hides a slip: five whole pictures have gone by since any that there was.
  claim if result {
    every tick, seen in @history {
      seen.is_lined_up or @history[tick + 1..].count(later => later.picture_began) >= 6
    }
  }

  @is_won
}

// Whether a beat could change it. That's only if it's pending, if a picture begins before it's won,
// or if the discs may have parted while it's counting.
pub inline fn Lock.could_change(self, stayed_in_line: Bool, picture_began: Bool) -> Bool {
  if stayed_in_line and @is_won { return false }
  picture_began or @is_pending() or (@is_counting() and not stayed_in_line)
}

// Whether it has counted enough pictures, and only lacks the sensor's pulse.
fn Lock.is_pending(self) -> Bool { @starts > pictures_needed and not @is_won }

// If this is false, nothing but the start of a picture can change it.
pub fn Lock.is_counting(self) -> Bool { @starts > 0 }

// Five whole pictures have lined up, which takes six starts, and the pulses have matched since.
spec fn is_earned(history: [Observation]) -> Bool {
  claim if result { starts_since_slip(history) >= 6 }

  last = history.last() else return false
  starts_since_slip(history) >= 6 and (last.pulses_match or is_earned(history[..history.size - 1]))
}

spec fn starts_since_slip(history: [Observation]) -> Int {
  claim result >= 0
  claim every tick, seen in history {
    seen.is_lined_up or history[tick + 1..].count(later => later.picture_began) >= result
  }

  last = history.last() else return 0
  if not last.is_lined_up { return 0 }
  starts_since_slip(history[..history.size - 1]) + Int(last.picture_began)
}

// In these ticks, S starts a picture, x is out of line, and X is both. In s and a comma, which are
// otherwise like S and a dot, the sensor's pulse has yet to come. L is a lock.
test "a lock takes five whole pictures in a row, and one bad tick ends it" {
  (ticks, expected) = each(
    ("S.S.S.S.S.xS.S.S.S.S.S.S.x.S.S.S.S.S.X.S", "---------------------LLLL---------------"),
    ("s.s.s.s.s.s,,xs.s.s.s.s.s,.s,.x", "--------------------------LLLL-"),
  )
  var lock = Lock(), shown = ""
  for tick in ticks.bytes {
    lock.observe(Observation {
      is_lined_up: tick is not 'x' | 'X',
      picture_began: tick is 'S' | 's' | 'X',
      pulses_match: tick is not 's' | ',',
    })

    shown.push(if lock.is_claimed() { 'L' } else { '-' })
  }

  expect shown == expected
}
