# Video Wall Tile Director

An HTTP service that tells each player behind a wall of screens which part of each picture to draw,
and rearranges important content around failed panels.
