// How hard a puzzle is. README.md's table gives the reasoning that each grade needs. The quick
// solver does all of it for easy and medium, but only the full solver does all of it for hard.

// How far a reader is expected to follow a supposition, in forced moves.
pub const max_chain = 8

pub table Grade | easier: Grade? {
  easy          | none
  medium        | :easy
  hard          | :medium
}
