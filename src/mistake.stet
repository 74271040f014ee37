// What's wrong with a line of a file that the user supplied.
pub data Mistake { line: Int, message: Text }
