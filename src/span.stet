// Runs of whole frames.

// The frames from `start` up to `end`, which isn't one of them.
pub data Span { start: Int, end: Int } where start <= end

pub fn Span.size(self) -> Int { @end - @start }

pub fn Span.has(self, frame: Int) -> Bool { @start <= frame < @end }
