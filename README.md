# Keeping the Paver Fed

A command that plans a night of road paving. `--help` lists its options.
