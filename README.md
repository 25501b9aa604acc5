# Looking for Each Other

A meeting line that connects separated relatives only when each is searching for the other.
