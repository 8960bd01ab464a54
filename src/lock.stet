// Decides when the receiver may claim a lock.
must not panic

const pictures_needed = 5

// What the receiver knows at one tick.
pub data Observation { is_lined_up: Bool, picture_began: Bool }

type Starts = Int where 0 <= it <= pictures_needed + 1

pub type Lock {
  pub readonly starts: Starts = 0,  // pictures begun since the discs were last out of line
  history: ProofOnly<List<Observation>> = proof_only([]),
}
  claim @starts == min(starts_since_slip(@history), pictures_needed + 1)

pub fn Lock.new() -> Lock { Lock {} }

pub fn Lock.observe(edit self, now: Observation) {
  claim @history == old @history + [now]

  // One tick out of line withdraws the lock.
  claim if not now.is_lined_up { not @is_claimed() }

  if not now.is_lined_up {
    @starts = 0
  } else if now.picture_began and @starts <= pictures_needed {
    @starts += 1
  }

  @history = proof_only(@history + [now])
}

pub fn Lock.is_claimed(self) -> Bool {
  // It's claimed exactly when five whole pictures have lined up, which takes six starts.
  claim result == (starts_since_slip(@history) >= 6)

  // A lock never hides a slip: five whole pictures have gone by since any that there was.
  claim if result {
    every tick, seen in @history {
      seen.is_lined_up or @history[tick + 1..].count(later => later.picture_began) >= 6
    }
  }

  @starts > pictures_needed
}

// If this is false, nothing but the start of a picture can change it.
pub fn Lock.is_counting(self) -> Bool { @starts > 0 }

spec fn starts_since_slip(history: [Observation]) -> Int {
  claim result >= 0
  claim every tick, seen in history {
    seen.is_lined_up or history[tick + 1..].count(later => later.picture_began) >= result
  }

  last = history.last() else return 0
  if not last.is_lined_up { return 0 }
  starts_since_slip(history[..history.size - 1]) + Int(last.picture_began)
}

// In these ticks, S starts a picture, x is out of line, and X is both. L is a lock.
test "a lock takes five whole pictures in a row, and one bad tick ends it" {
  var lock = Lock(), shown = ""
  for tick in "S.S.S.S.S.xS.S.S.S.S.S.S.x.S.S.S.S.S.X.S".bytes {
    lock.observe(Observation { is_lined_up: tick is 'S' | '.', picture_began: tick is 'S' | 'X' })
    shown.push(if lock.is_claimed() { 'L' } else { '-' })
  }

  expect shown == "---------------------LLLL---------------"
}
