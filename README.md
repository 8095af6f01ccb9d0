# Grains From an Asteroid

An HTTP service on Postgres that tracks how each loan changes an asteroid grain's condition.
