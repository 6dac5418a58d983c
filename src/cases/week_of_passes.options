--latitude 52.2 --longitude 0.12 --height 20 --accuracy 0.1 --from 2027-01-17T00:00:00Z --days 7 --min-elevation 50 --fit drag
