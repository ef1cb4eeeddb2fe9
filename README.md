# How Much One Room Holds

An HTTP service, on Postgres, that checks deliveries and moves of paints and solvents against a building's storage limits.
