// The interlock on the switch. However late an alarm comes, it lets a half-wave fire only once, and
// never near a crossing, where a small error in the estimate would put it in the wrong half-wave.
import ./pll { HalfWave }
import ./pulse { Micros }

// How far a firing stays from each estimated crossing, in microseconds.
pub const clearance = 500

// A firing, and the estimated crossing that ended its half-wave.
pub data Firing { at: Int, next_crossing: Int }

pub type Gate { spent_until: Int, pub readonly firings: ProofOnly<List<Firing>> }
  claim every firing in @firings { firing.next_crossing <= @spent_until }
  claim @spent_until == (@firings.last()?.next_crossing else 0)

  // Between any two firings lies a crossing, at least 500 microseconds from both.
  claim every later in 0..@firings.size {
    every earlier in 0..later {
      @firings[earlier].at + 500 <= @firings[earlier].next_crossing <= @firings[later].at - 500
    }
  }

  claim every firing in @firings { firing.at + 500 <= firing.next_crossing }

pub fn Gate.new() -> Gate {
  claim result.firings.size == 0

  Gate { spent_until: 0, firings: proof_only([]) }
}

// Says whether the switch may fire now, and if so counts the half-wave as spent.
pub fn Gate.admit(edit self, wave: HalfWave, now: Micros) -> Bool {
  claim result == (max(wave.start, old @spent_until) + 500 <= now <= wave.end - 500)
  claim if result {
    @firings == old @firings + [Firing { at: now, next_crossing: wave.end }]
  } else {
    identical(self, old self)
  }

  if now - clearance < max(wave.start, @spent_until) or now + clearance > wave.end { return false }
  @spent_until = wave.end
  @firings = proof_only(@firings + [Firing { at: now, next_crossing: wave.end }])
  true
}
