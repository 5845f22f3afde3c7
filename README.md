# Salt and Sponges

A bluffing game for four to seven traders and one donkey, played over TCP a line at a time.
