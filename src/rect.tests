// Rectangles for other modules' tests.

pub fn rect_at(x: Int, y: Int, width: Int, height: Int) -> Rect { Rect { x, y, width, height } }

// A rectangle for a test to generate. There are so few that they often overlap or share an edge.
pub type Start = Int where 0 <= it <= 7
pub type Span = Int where 1 <= it <= 4
pub data Patch { x: Start, y: Start, width: Span, height: Span }

pub fn Patch.rect(self) -> Rect { rect_at(@x, @y, @width, @height) }
