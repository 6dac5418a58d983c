--latitude 12 --longitude -85 --accuracy 0.002 --from 2027-01-16T00:00:00Z --days 0 --fit anomaly,node,inclination,eccentricity,perigee
