# Plywood Offcut Family Tree

An HTTP service on Postgres that follows each cabinet panel back through the saw cuts that made it.
