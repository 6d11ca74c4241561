// What the adjuster sees on standard error while the upload runs.
import io

pub fn tell(message: Str) { io.print_error("wholeclaims: {message}") }
