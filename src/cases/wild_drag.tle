1 28057U 03049A   06177.78615833  .00000060  00000-0  00000-0 0  1831
2 28057  59.3570 100.0635 0035473  89.3500 216.7777 15.96007541140555
