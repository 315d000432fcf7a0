// Mends a board's file.
import ./board
import ./board { Board }
import ./changes { Change }
import ./faults
import ./fixes
import ./harm
import ./joins
import ./rewrite
import ./rubbing

// A file, the board that's in it, and the changes that made it from the user's.
pub type Mended {
  pub readonly file: List<u8>,
  pub readonly board: Board,
  pub readonly changes: List<Change>,
}
  claim board.read(@file) returns reread and identical(reread, @board)

pub fn mend(file: [u8], drawn: Board) -> Mended {
  proved require board.read(file) returns reread and identical(reread, drawn)
  claim harm.keeps_correct_joins(drawn.circuit, result.board.circuit)
  claim harm.keeps_legs_on_copper(drawn, result.board)
  claim any make_cuts(_, _) returned cut {
    harm.keeps_signals_apart(cut.board.circuit, result.board.circuit)
  }

  claim if faults.matches_its_nets(drawn.circuit) {
    result.file == file and result.changes.is_empty()
  }

  var mended = make_cuts(file, drawn)
  after_cuts = copy mended.board.circuit

  // Joining one net can free another, so it goes on until the file would come back unchanged.
  loop {
    added = joins.plan(mended.board)
    if added.is_empty() { break }
    mended = with_changes(file, drawn, mended.changes + added)
  }

  if harm.loses_a_join(drawn.circuit, mended.board.circuit) {
    panic("mending would have separated pins of one signal")
  }

  if harm.joins_signals(after_cuts, mended.board.circuit) {
    panic("mending would have joined two signals")
  }

  if harm.bares_a_leg(drawn, mended.board) { panic("mending would have taken a leg's copper") }

  mended
}

fn make_cuts(file: [u8], drawn: Board) -> Mended {
  proved require board.read(file) returns reread and identical(reread, drawn)
  claim if faults.matches_its_nets(drawn.circuit) {
    result.file == file and result.changes.is_empty() and identical(result.board, drawn)
  }

  var mended = Mended { file, board: drawn, changes: [] }
  loop {
    cuts = suggested_cuts(mended.board)
    if cuts.is_empty() { return mended }
    mended = with_changes(file, drawn, mended.changes + cuts)
  }
}

// It always starts from the user's file, so that a comment is moved only once.
fn with_changes(file: [u8], drawn: Board, take changes: List<Change>) -> Mended {
  changed = rewrite.apply(file, drawn, changes) catch _ { panic("the file was accepted before") }
  reread = board.read(changed) catch _ { panic("the mended file would have been refused") }
  Mended { file: changed.into_bytes(), board: reread, changes }
}

fn suggested_cuts(drawn: Board) -> List<Change> {
  claim if faults.matches_its_nets(drawn.circuit) { result.is_empty() }

  found = faults.find(drawn.circuit)
  if found.shorts.is_empty() { return [] }

  shorts = found.list_shorts(drawn.circuit)
  suggested = fixes.suggest_cuts(drawn, shorts)
  tracks = rubbing.plan(drawn, suggested.nodes())
  var made = List<Change>()
  for cut in suggested.cuts {
    made.push(match drawn.metal(cut.node) {
      :copper(at) => :cut(at, cut.pieces)
      :wire(wire) => :wire_out(wire, cut.pieces)
      :loose_leg(_) => panic("a leg is never cut")
    })

    if tracks.get(cut.node) is some(cells) { made.push(:rub_out(cells)) }
  }

  made
}
