# Knitting Chart Library

An HTTP service that keeps knitters' charts, and recognizes the same motif when it has been
recolored, mirrored, shifted or repeated.
