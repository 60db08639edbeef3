// Stretches of the source, such as a name, a comment or a declaration.
import ./lexer { Lexeme }

pub data Span { start: Size, end: Size }

pub fn span_of(leaf: Lexeme) -> Span { Span { start: leaf.start, end: leaf.end } }
pub fn Span.text(self, source: [u8]) -> [u8] { source[@start..@end] }
pub fn Span.contains(self, other: Span) -> Bool { @start <= other.start and other.end <= @end }
