// The state of the interface, and what the editor can do to it. It knows nothing about the screen.
import ./music { Line }

pub data App { lines: List<Line> = [] }
