# From Paper Clip to House

A barter race through a town of peculiar wants, played in the terminal.
