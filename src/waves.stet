// The two kinds of wave that a station can pick.

pub table Wave | phase: Str {
  p            | "P"
  s            | "S"
}

// Something that each wave has its own of, such as a model. S has none unless it's in use.
pub data ByWave<T> { p: T, s: T? }

pub fn p_only<T>(take p: T) -> ByWave<T> { ByWave { p, s: none } }

pub fn ByWave.of(self, wave: Wave) -> read T {
  match wave {
    :p => @p
    :s => @s else panic("there are only S picks when S is in use")
  }
}

pub fn ByWave.map<T, R>(self, f: fn(T) -> R) -> ByWave<R> {
  ByWave { p: f(@p), s: @s.map(s => f(s)) }
}

pub fn ByWave.has_s(self) -> Bool { @s is not none }
