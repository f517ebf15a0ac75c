# Device Parameter Dictionary

An HTTP service that keeps field devices' parameter dictionaries in Postgres.
