--latitude 45 --longitude 0 --accuracy 180
