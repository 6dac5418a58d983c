// Element sets that the tests share. They're from the verification cases of "Revisiting Spacetrack
// Report #3" (Vallado, Crawford, Hujsak and Kelso, 2006).

pub const vanguard = """
  1 00005U 58002B   00179.78495062  .00000023  00000-0  28098-4 0  4753
  2 00005  34.2682 348.7242 1859667 331.7664  19.3264 10.82419157413667
  """

// A low, nearly circular orbit.
pub const delta_debris = """
  1 06251U 62025E   06176.82412014  .00008885  00000-0  12808-3 0  3985
  2 06251  58.0579  54.0425 0030035 139.1568 221.1854 15.56387291  6774
  """

// Its perigee is below 220 km, where SGP4 has a simpler model of drag.
pub const low_perigee = """
  1 88888U          80275.98708465  .00073094  13844-3  66816-4 0    87
  2 88888  72.8435 115.9689 0086731  52.6988 110.5714 16.05824518  1058
  """

// A transfer orbit, high enough to feel the Sun and the Moon.
pub const transfer = """
  1 11801U          80230.29629788  .01431103  00000-0  14311-1      13
  2 11801  46.7916 230.4354 7318036  47.4722  10.4117  2.28537848    13
  """

// Its inclination is low enough for Lyddane's form of the Sun's and the Moon's effects.
pub const flat_transfer = """
  1 23177U 94040C   06175.45752052  .00000386  00000-0  76590-3 0    95
  2 23177   7.0496 179.8238 7258491 296.0482   8.3061  2.25906668 97438
  """

// Two orbits of half a day, with eccentricities on either side of 0.7.
pub const molniya = """
  1 08195U 75081A   06176.33215444  .00000099  00000-0  11873-3 0   813
  2 08195  64.1586 279.0717 6877146 264.7651  20.2257  2.00491383225656
  """

pub const longer_molniya = """
  1 09880U 77021A   06176.56157475  .00000421  00000-0  10000-3 0  9814
  2 09880  64.5968 349.3786 7069051 270.0229  16.3320  2.00813614112380
  """

// Half a day too, with an eccentricity below 0.65.
pub const rounder_molniya = """
  1 26975U 78066F   06174.85818871  .00000620  00000-0  10000-3 0  6809
  2 26975  68.4714 236.1303 5602877 123.7484 302.5767  2.05657553 67521
  """

// Its eccentricity is just below 0.0001, where SGP4 leaves out two terms of the drag.
pub const round_orbit = """
  1 28057U 03049A   06177.78615833  .00000060  00000-0  35940-4 0  1836
  2 28057  98.4283 247.6961 0000884  88.1964 271.9322 14.35478080140550
  """

pub const geostationary = """
  1 28626U 05008A   06176.46683397 -.00000205  00000-0  10000-3 0  2190
  2 28626   0.0019 286.9433 0000335  13.7918  55.6504  1.00270176  4891
  """
