// Saved data that the page couldn't read.
