// Something that's wrong on a line of an input file. Lines are counted from 1.
pub data Problem { line: Int, message: Text }

// The failure of a reader that carries on past a mistake, so that it can report them all.
pub data Problems { list: List<Problem> }
