2027-01-03T11:57:30.411Z 227.3746250 31.2644981
2028-01-03T11:58:18.031Z 96.6599000 62.7688000
2027-01-03T11:58:58.590Z 67.5273437 24.1545871
