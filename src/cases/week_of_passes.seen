2027-01-10T03:36:02.969Z 84.4997537 22.0156278
2027-01-10T03:36:38.094Z 90.7209631 18.9560773
2027-01-10T03:37:04.334Z 94.7605573 16.7134740
