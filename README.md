# Wearing the Last Rock

A stealth puzzle for the terminal, in which an octopus sneaks across a patterned reef.
