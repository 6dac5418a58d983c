--latitude -33.45 --longitude -70.66 --height 570 --accuracy 0.05 --from 2027-01-04T12:00:00Z --days 3 --min-elevation 22.5 --fit anomaly,node
