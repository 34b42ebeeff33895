# Can This Player Finish

An HTTP service on Postgres that compares a game's challenges with a player's abilities, and finds settings that remove the barriers without creating new ones.
