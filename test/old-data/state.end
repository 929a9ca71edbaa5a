
297568288 21107 60 2 4136
