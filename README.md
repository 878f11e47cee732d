# walks

Where random walks end: a Stet package that analyzes a Markov chain in exact fractions.
