
1753188331 27287 16 3 21951
