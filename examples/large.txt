# Twenty-five patches for a 5x5 grid. The first 19 squares are filled without a retreat.
red   red   sage  red   # A
sage  red   red   sage  # B
gold  sage  gold  navy  # C
gold  red   navy  red   # D
red   navy  red   navy  # E
red   red   red   navy  # F
sage  sage  sage  sage  # G
red   sage  red   red   # H
navy  gold  red   navy  # I
red   sage  red   red   # J
navy  sage  sage  navy  # K
red   navy  red   red   # L
sage  gold  red   sage  # M
red   sage  red   red   # N
navy  sage  red   sage  # O
gold  red   red   navy  # P
red   red   navy  sage  # Q
navy  red   red   red   # R
navy  red   red   red   # S
red   red   navy  sage  # T
navy  gold  gold  sage  # U
sage  red   gold  red   # V
sage  red   red   sage  # W
red   red   gold  navy  # X
red   red   red   red   # Y
