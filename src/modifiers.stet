// Turns the many words for how much, and for where, into the "very" and "on" that the reader skips.
