// A reason that a file can't be used. `line` is none if no one line is at fault.
pub data Problem { line: Int? = none, message: Text }
