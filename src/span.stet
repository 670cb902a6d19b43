// The numbers from `start` up to, but not including, `end`.
pub data Span { start: Size, end: Size } where start <= end

pub fn Span.length(self) -> Size { @end - @start }
pub fn Span.has(self, number: Int) -> Bool { @start <= number < @end }
pub fn Span.lower_half(self) -> Span { Span { start: @start, end: @middle() } }
pub fn Span.upper_half(self) -> Span { Span { start: @middle(), end: @end } }
fn Span.middle(self) -> Size { @start + (@end - @start) / 2 }

expect Span { start: 2, end: 7 }.lower_half() == Span { start: 2, end: 4 }
expect Span { start: 2, end: 7 }.upper_half() == Span { start: 4, end: 7 }
