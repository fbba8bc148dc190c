# Which Districts Nest

Discovers from a table of address ranges which kinds of district fit inside which.
