# retrace
A fixed-memory recorder that keeps a puzzle game's recent play reproducible.
