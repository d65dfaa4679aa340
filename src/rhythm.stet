// A rhythm of blockages, and what it predicts.
import ./link { Time }

// The link is blocked for `length` from `start`, and likewise every `period` before and after.
pub data Rhythm { period: Size, start: Time, length: Size } where 0 < length < period

pub Rhythm is Shown {
  fn text(self) -> LogLine { "blocked for {@length * 1us} in every {@period * 1us}" }
}

pub fn Rhythm.gap(self) -> Size { @period - @length }

// Each blockage is over by `from`, or doesn't begin before `to`.
pub spec fn Rhythm.is_clear(self, from: Int, to: Int) -> Bool {
  every blade: Int { @misses(blade, from, to) }
}

pub spec fn Rhythm.misses(self, blade: Int, from: Int, to: Int) -> Bool {
  @start + blade * @period + @length <= from or to <= @start + blade * @period
}

// How long it is at `time` since a blockage last began.
fn Rhythm.phase(self, time: Int) -> Int { (time - @start).floor_mod(@period) }

pub fn Rhythm.meets(self, from: Time, to: Time) -> Bool {
  require from < to
  claim result == not @is_clear(from, to)

  phase = @phase(from)

  // If the packet meets any blockage, it meets the one that began last or the one that's next.
  spec blade = (from - @start).floor_div(@period)
  prove if phase < @length { not @misses(blade, from, to) }
  prove if phase + (to - from) > @period { not @misses(blade + 1, from, to) }
  phase < @length or phase + (to - from) > @period
}

// Returns the first time from `from` on at which the link is clear for the whole of `span`.
pub fn Rhythm.next_clear(self, from: Int, span: Size) -> Int {
  require 0 < span <= @gap()
  claim @is_clear(result, result + span)
  claim from <= result < from + @period
  claim every earlier in from..result { not @is_clear(earlier, earlier + span) }

  phase = @phase(from)

  // Any earlier time meets the blockage that began last, or the one that's next.
  spec blade = (from - @start).floor_div(@period) + (if phase + span > @period { 1 } else { 0 })
  spec blade_end = @start + blade * @period + @length
  prove every earlier in from..blade_end { not @is_clear(earlier, earlier + span) } by {
    prove not @misses(blade, earlier, earlier + span)
  }

  gap_start = from - phase + @length
  if phase + span > @period { gap_start + @period } else { max(from, gap_start) }
}
