// Adds to a ruled table the rows that its vertical rules don't run through.
