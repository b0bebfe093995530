#!/bin/sh
# Prints a made-up year of weather like Nicosia's, for panels that face south at a tilt of 45°.
# It's for trying the program. A real quote needs real measurements.
set -e
LC_ALL=C awk '
  function random() { seed = seed * 16807 % 2147483647; return seed / 2147483647 }
  BEGIN {
    seed = 2027; tau = 8 * atan2(1, 1); latitude = tau * 35 / 360; tilt = tau * 45 / 360
    print "sun,air"
    for (day = 0; day < 365; day++) {
      declination = -0.409 * cos(tau * (day + 10) / 365)
      winter = (1 + cos(tau * (day - 20) / 365)) / 2

      # Clouds come mostly in winter, and tend to stay for a few days.
      is_cloudy = random() < 0.02 + 0.28 * winter + 0.3 * is_cloudy
      clearness = is_cloudy ? 0.1 + 0.4 * random() : 0.85 + 0.15 * random()

      for (hour = 0; hour < 24; hour++) {
        turn = cos(declination) * cos(tau * (hour - 11.5) / 24)
        height = sin(latitude) * sin(declination) + cos(latitude) * turn
        facing = sin(latitude - tilt) * sin(declination) + cos(latitude - tilt) * turn
        sun = height > 0 ? 110 * sqrt(height) : 0
        if (height > 0 && facing > 0) sun += 1353 * 0.7 ^ (height ^ -0.678) * facing * clearness
        air = 30 - 19.5 * winter + (2 + 5 * clearness) * cos(tau * (hour - 15) / 24)
        printf "%.0f,%.1f\n", sun, air
      }
    }
  }'
