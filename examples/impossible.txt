# Six patches for a 3x2 grid. Each of its seven seams needs a side that isn't red, and there are
# only six of those. The solver can't see that, so it has to try everything.
navy  red   red   red   # A
red   gold  red   red   # B
red   red   red   red   # C
sage  red   red   navy  # D
red   red   gold  red   # E
red   red   red   sage  # F
