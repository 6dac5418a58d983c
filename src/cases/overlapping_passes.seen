2006-08-09T22:44:20.977Z 10.679 17.288
2006-08-09T22:48:55.977Z 42.298 20.493
2006-08-09T22:53:30.977Z 69.682 15.005
2006-08-09T22:45:06.411Z 0.955 17.359
2006-08-09T22:51:36.411Z 48.115 26.144
2006-08-09T22:58:06.411Z 87.174 14.912
2006-08-11T14:37:03.201Z 182.194 17.515
2006-08-11T14:42:28.201Z 88.916 50.203
2006-08-11T14:47:53.201Z 40.278 14.918
2006-08-11T16:37:13.201Z 271.724 17.506
2006-08-11T16:39:33.201Z 296.338 26.183
2006-08-11T16:41:53.201Z 327.138 27.686
2006-08-11T16:44:13.201Z 351.887 22.067
2006-08-11T16:46:33.201Z 7.387 14.551
