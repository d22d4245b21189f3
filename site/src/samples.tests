// Small hand-made values that several files' tests share.
import ./profile { Depth, Flag, Profile, Reading, Span }

pub fn span(top: Depth, bottom: Depth) -> Span { Span { top, bottom } }

// Each reading's value is a tenth of its depth.
pub fn readings_at(depths: [Depth], flag: Flag = :good) -> List<Reading> {
  depths.map(depth => Reading { depth, value: F64(depth) / 10.0, flag })
}

pub fn profile_at(good: [Depth], bad: [Depth] = []) -> Profile {
  Profile(readings_at(good) + readings_at(bad, flag: :bad))
}
