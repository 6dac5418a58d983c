1 28057U 03049A   06177.78615833  .00000060  00000-0  35940-4 0  1836
2 28057  64.6282 185.3935 0732445 353.9901 122.0496 12.47422692140559
