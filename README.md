# Weather Like This Before

An HTTP service on Postgres that finds past stretches of weather like the last few days at a backyard station, and says what happened after them.
