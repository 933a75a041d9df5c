// A range of items, which is a node in a tree that halves a list again and again.
//
// No two spans of a tree are halved at the same index. So the tree needs no links, and what's known
// about each span of several items can be kept in a list, at the index of its middle.

// The items from `start` up to `end`, which isn't included.
pub data Span { start: Size, end: Size } where start < end

pub fn Span.size(self) -> Int { @end - @start }

pub fn Span.is_single(self) -> Bool { @size() == 1 }

// Returns how many times the span can be halved, which limits a recursion's depth.
pub fn Span.height(self) -> Int { (@size() - 1).bit_width() }

pub fn Span.middle(self) -> Size { (@start + @end) / 2 }

pub fn Span.halves(self) -> (Span, Span) {
  require not @is_single()

  claim result.0.start == @start and result.0.end == result.1.start and result.1.end == @end
  claim result.0.height() < @height() and result.1.height() < @height()

  (Span { start: @start, end: @middle() }, Span { start: @middle(), end: @end })
}
