--latitude 52.2 --longitude 0.12 --height 20 --accuracy 0.1 --from 2027-01-02T07:11:40Z --days 1 --fit anomaly,node
