# Following the Butterfat

An HTTP service on Postgres that follows fat and protein through a small dairy, and plans its production.
