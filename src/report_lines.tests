// The program's report, in a form that the models can read a line at a time.
import ./board
import ./faults
import ./report
import ./view { Side }

pub fn report_on(file: Str, side: Side = :above) -> Text {
  drawn = board.read(file)
  unwrapped(report.write(drawn, faults.find(drawn.circuit), side))
}

// Puts each suggestion on one line.
pub fn unwrapped(text: Str) -> Text { text.replace("\n    to", " to") }
