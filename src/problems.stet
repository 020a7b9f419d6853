// How the program tells of a refusal, a warning or a failure.
import system

// Prints one line on standard error, with any control characters escaped.
pub fn report(message: Str) { Log.line("dither: {system.unquoted_line(message)}") }
