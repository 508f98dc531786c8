# Wheels for the Band Organ

A terminal puzzle: rebuild a fairground organ's drum pattern from a few pinned wheels.
