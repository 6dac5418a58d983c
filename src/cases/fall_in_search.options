--latitude 45 --longitude -80 --height 90 --accuracy 0.1 --from 2027-01-09T12:00:00Z --days 3 --fit anomaly
