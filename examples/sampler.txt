# Nine patches for a 3x3 grid. There is a layout, but the all-red patch F makes it hard to find.
# top   right  bottom  left
navy    red    navy    gold   # A
gold    gold   red     navy   # B
navy    red    red     red    # C
red     red    sage    red    # D
gold    red    navy    red    # E
red     red    red     red    # F
red     red    gold    navy   # G
navy    navy   red     red    # H
red     gold   red     sage   # I
