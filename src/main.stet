// boardcheck [--side above|below] [--mend] [FILE]
//
// Exits with 0 if the board matches its nets, 1 if it has a short or a break, 2 if it couldn't be
// checked, and 3 if the report couldn't be written. With --mend, that's said of the mended board.
import cli
import io
import system
import ./board
import ./board { Board }
import ./change_list
import ./faults
import ./faults { Faults }
import ./mend
import ./report
import ./view { Side }

// Finds shorts and missing connections in a text drawing of a circuit board.
data Options {
  file: cli.FileOrDash?,  // the board, which is read from standard input if there's no FILE
  side: Side = :above,    // which side of the board to show
  mend: Bool,             // print the board's file, mended, in place of the report
}

Options is cli.Cli { file as "FILE", side as "--side", mend as "--mend" }

fn complain(exit_code: u8, message: Str) -> u8 {
  io.report(exit_code, "boardcheck: {system.unquoted_line(message)}")
}

fn main() -> u8 {
  // Unless the report is lost, the exit code is the verdict on the board that was read.
  claim if mend.mend never called {
    every board.read(_) returned drawn {
      result == 3 or result == if faults.matches_its_nets(drawn.circuit) { 0 } else { 1 }
    }
  }

  // With --mend, it's the verdict on the file that was printed.
  claim every mend.mend(_, _) returned mended {
    result == 3
      or (io.printed() == mended.file
        and board.read(mended.file) returns printed
        and result == if faults.matches_its_nets(printed.circuit) { 0 } else { 1 })
  }

  claim before mend.mend(bytes, _) {
    (any cli.read<Options>(_, _, _, _, _) returned options { options.mend })
      and any io.Reader.read_all returned input { bytes == input }
  }

  claim cli.read<Options>(_, _, _, _, _) called
  claim if board.read failed _ { result == 2 }
  claim if result < 2 {
    after cli.read<Options>(_, _, _, _, _) returned _ { board.read returned _ }
  }

  claim before report.write(_, _, side) {
    any cli.read<Options>(_, _, _, _, _) returned options {
      side == options.side and not options.mend
    }
  }

  // The board is the one in the input, and the report that's printed has that board's verdict.
  claim before board.read(bytes) {
    (any cli.read<Options>(_, _, _, _, _) returned options { options.mend })
      or any io.Reader.read_all returned input { bytes == input }
  }

  claim before report.write(shown, listed, _) {
    (any board.read(_) returned checked { identical(shown, checked) })
      and listed.is_empty() == faults.matches_its_nets(shown.circuit)
  }

  claim if result != 3 and mend.mend never called {
    after board.read(_) returned _ { report.write returned _ }
  }

  claim every report.write(_, _, _) returned text { result == 3 or io.printed() == text.bytes }

  options = cli.read<Options>("boardcheck") catch e { return cli.report(e) }
  file = io.reader_or_stdin(options.file?.path()).read_all() catch e { return complain(2, "{e}") }
  drawn = board.read(file) catch mistake { return complain(2, mistake.text()) }
  if options.mend { return print_mended(file, drawn) }

  found = faults.find(drawn.circuit)
  finish(report.write(drawn, found, options.side), found)
}

fn print_mended(file: [u8], drawn: Board) -> u8 {
  proved require board.read(file) returns reread and identical(reread, drawn)
  claim every mend.mend(_, _) returned mended { result == 3 or io.printed() == mended.file }

  mended = mend.mend(file, drawn)
  found = faults.find(mended.board.circuit)
  finish(mended.file, found, remarks: change_list.write(mended.changes, mended.board, found))
}

// Prints the output, and returns the exit code for a board with those faults. The remarks go to
// standard error, and only once the output is written, so that a lost file gets no verdict.
fn finish(output: [u8], found: Faults, remarks: Str? = none) -> u8 {
  io.with_stdout(add => add(output)) catch e { return complain(3, "the report is incomplete: {e}") }

  if remarks is some(text) { io.print_error(text) }
  if found.is_empty() { 0 } else { 1 }
}
