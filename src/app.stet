// The state of the interface, and what the editor can do to it. It knows nothing about the screen.
import ./part { Part }

pub data App { part: Part }
