# Moths Ready on the Day

An HTTP service on Postgres that follows batches of research moths through incubators and life stages, and works out how many eggs to start for each booked flight experiment.
