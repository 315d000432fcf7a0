// The ends of a new wire, for the report's bridges and for the wires that mending adds.
import ./copper { Shape }
import ./drawing { Point }
import ./parts { Crowding }

// `stub` is the cell of track that the end needs, if there's no copper yet. Only mending lays one.
pub data End { at: Point, crowding: Crowding, stub: Shape? = none }
