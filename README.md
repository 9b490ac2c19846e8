# Bricklayer's wall estimate

A library that prices brick walls, with a small command that drives it. examples/ has a job and what
the command prints for it.
