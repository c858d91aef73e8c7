// A number that's written in a square, or might be. The search may try one of ten or more.
pub data Move { square: Int, number: Int }

pub spec fn Move.is_in(self, numbers: [Int]) -> Bool { numbers.get(@square) == @number }
