# A firing at the pace that one kiln can really keep.
mug 82 mm across 95 mm tall
glaze copper
degrees C

tile 1000 grows 1.6 mm/h
tile 1040 grows 3.8 mm/h
tile 1080 grows 6.5 mm/h
tile 1110 grows 7.4 mm/h

chance 1.5
seed 4 mm around 52 mm up
seed 118 mm around 38 mm up

# The fastest that the kiln went. Its cooling below 1020 hasn't been timed.
kiln heats 20 to 1100 at 200/h
kiln heats 1100 to 1280 at 90/h
kiln cools 1280 to 1120 at 480/h
kiln cools 1120 to 1060 at 240/h
kiln cools 1060 to 1020 at 100/h

start 20
melt 1270 at 150/h    # The kiln falls behind above 1100.
hold 10 min
ramp 1090 at full     # As fast as it can cool.
hold 70 min
ramp 1010 at 200/h    # Slowed from 1060 to 1020, and not measured below that.
hold 30 min
ramp 1075 at 150/h    # The kiln keeps up.
hold 40 min
ramp 1030 at full
hold 30 min
ramp 600 at 100/h
