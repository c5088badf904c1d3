# A mug with four seeded flowers, one of them on the seam.
mug 82 mm across 95 mm tall
glaze cobalt
degrees C

# How fast a crystal's radius grew on each test tile.
tile 1000 grows 1.6 mm/h
tile 1040 grows 3.8 mm/h
tile 1080 grows 6.5 mm/h
tile 1110 grows 7.4 mm/h

chance 2.5  # crystals on 100 cm² in an hour
seed 4 mm around 52 mm up
seed 78 mm around 60 mm up
seed 118 mm around 38 mm up
seed 190 mm around 50 mm up

start 20
melt 1270 at 150/h
hold 10 min
ramp 1100 at 400/h
hold 80 min
ramp 1010 at 400/h
hold 30 min
ramp 1075 at 300/h
hold 50 min
ramp 1020 at 400/h
hold 25 min
ramp 1060 at 300/h
hold 35 min
ramp 1000 at 400/h
hold 35 min
ramp 600 at 150/h
