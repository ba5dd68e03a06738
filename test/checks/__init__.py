"""What has to be true of each part of the picture. animation.py runs all of these checks, and
slides.py uses those that suit a slide too."""

# The rarer cases that these checks have met, so that animation.py can tell if it missed one.
seen = set()
