// A run of rows.

// The rows from `start` up to `end`. An empty one stands for the place above the row at `start`.
pub data Span { start: Size, end: Size }

pub fn Span.one_row(at: Size) -> Span { Span { start: at, end: at + 1 } }

pub fn Span.above(at: Size) -> Span { Span { start: at, end: at } }

pub fn Span.size(self) -> Int { @end - @start }

pub fn Span.has(self, at: Size) -> Bool { @start <= at < @end }

pub fn Span.of<T>(self, all: [T]) -> [T] { all[@start..@end] }
