# Bricks That Float Away

A building duel for the terminal, with buoyant bricks and heavy stones.
