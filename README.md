# consensus

Combines several rankings, which may be partial or tied, into one.
