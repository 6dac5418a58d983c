2027-01-02T01:23:53.948Z 258.0439281 17.2688071
2027-01-02T01:25:23.552Z 277.5177173 19.3268591
2027-01-02T01:26:51.225Z 297.2990580 17.9775633
2027-01-03T01:09:26.568Z 260.4998169 18.7626519
2027-01-03T01:10:15.224Z 271.3577458 20.5931492 0.5  # through cloud
2027-01-03T01:12:31.065Z 302.6433298 18.0501836

# clouded out
