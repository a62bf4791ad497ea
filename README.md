# Promises to Everyone

A terminal game. Make conditional promises to a town's voters, then live through a first day in
office on which all of them set each other off.
