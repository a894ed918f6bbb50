// Roads for tests that need one of their own.
import /src/driving { Kind, mile }
import /src/traffic { Road, Vehicle }

// These vehicles, front first, half a mile before the bump.
pub fn convoy(kinds: [Kind]) -> Road {
  vehicles = kinds.map(kind => Vehicle { kind, spare_gap: 400 })
  Road { vehicles, start: 0, bump: mile / 2, seconds: 240 }
}
