// A range of a recording's readings, such as those in view.

// The readings from `start` up to `end`.
pub data Span { start: Size, end: Size } where start < end

pub fn Span.size(self) -> Int { @end - @start }

pub fn Span.has(self, at: Int) -> Bool { @start <= at < @end }

pub fn Span.overlaps(self, start: Int, end: Int) -> Bool { start < @end and @start < end }
