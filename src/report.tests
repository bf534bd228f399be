import ./helpers { arc, patch }

expect describe(arc(3, 98, 4)) == "arc track 3 start 98 width 4"
expect describe(patch(3, 2, 0, 1)) == "patch tracks 3-4 start 0 width 1"

expect describe(Shape { track: 0, height: 9, origin: 0x5_8000, slope: -0x1_4000, width: 2 })
  == "streak tracks 0-8 start 5.5 width 2 slope -1.25"

expect census([:arc, :patch, :patch]) == "1 arc, 2 patches, 0 streaks"
