# The Wrong Head

An assembly puzzle about sorting mixed fossil bones into skeletons, played a line at a time in a
terminal.
