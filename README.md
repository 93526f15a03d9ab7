# Climbing route topo
Sketch a rock face in the terminal, and work out the pitches and the rappels for the ropes you have.
