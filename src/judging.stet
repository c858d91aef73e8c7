// Judges all the puzzles that were brought, and words what was found.
import cores
import ./board { Board }
import ./brought { Submission }
import ./grid { Side }
import ./plain_text
import ./puzzle { Puzzle }
import ./verdict { Verdict }

// A submission with its verdict.
pub data Judged { place: Text, clues: Board, verdict: Verdict }

pub fn judge(submissions: [Submission]) -> List<Judged> {
  cores.map(submissions, Submission { place, clues } => Judged {
    place,
    clues,
    verdict: Verdict.of(clues),
  })
}

pub fn Judged.is_fit(self) -> Bool { @verdict is :fit(_) }

pub fn fit_puzzles(judged: [Judged]) -> List<Puzzle> {
  judged.filter_map(item => if item.verdict is :fit(fit) { fit } else { none })
}

// Gives each puzzle's place and verdict, with the solutions that the verdict shows.
pub fn report(judged: [Judged]) -> Text {
  var text = ""
  for item in judged {
    text.add("{item.place}: {plain_text.describe(item.verdict, item.clues)}")
  }

  text
}

// Returns a warning for each fit puzzle whose solution an earlier one gives away.
pub fn same_solution_warnings(judged: [Judged]) -> List<Text> {
  var earliest = Map<(Side, List<Int>), Text>()  // By width and solution, which settle the height.
  var warnings = List<Text>()
  for item in judged {
    :fit(fit) = item.verdict else continue
    key = (fit.clues.grid.width, fit.solution)
    if earliest.get(key) is some(first) {
      warnings.push("{item.place}: same solution as {first}")
    } else {
      earliest[key] = item.place
    }
  }

  warnings
}
