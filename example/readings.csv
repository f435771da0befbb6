time,home,overall,bass
2027-07-09 22:00,Mill Lane,61.7,58.5
2027-07-09 22:00,Church Farm,55.9,57.6
2027-07-09 22:01,Mill Lane,61.5,58.9
2027-07-09 22:01,Church Farm,56.5,58.4
2027-07-09 22:02,Mill Lane,62.3,58.7
2027-07-09 22:02,Church Farm,56.0,57.7
2027-07-09 22:03,Mill Lane,61.6,58.5
2027-07-09 22:03,Church Farm,55.7,58.5
2027-07-09 22:04,Mill Lane,62.4,59.4
2027-07-09 22:04,Church Farm,56.4,57.6
2027-07-09 22:05,Mill Lane,61.8,59.2
2027-07-09 22:05,Church Farm,56.3,58.4
2027-07-09 22:06,Mill Lane,62.5,58.5
2027-07-09 22:06,Church Farm,56.1,58.2
2027-07-09 22:07,Mill Lane,62.0,58.6
2027-07-09 22:07,Church Farm,56.0,57.5
2027-07-09 22:08,Mill Lane,62.5,59.4
2027-07-09 22:08,Church Farm,56.1,57.8
2027-07-09 22:09,Mill Lane,62.5,59.1
2027-07-09 22:09,Church Farm,56.5,58.4
2027-07-09 22:10,Mill Lane,62.0,58.9
2027-07-09 22:10,Church Farm,56.1,57.9
2027-07-09 22:11,Mill Lane,61.6,58.8
2027-07-09 22:11,Church Farm,56.4,57.5
2027-07-09 22:12,Mill Lane,61.5,59.2
2027-07-09 22:12,Church Farm,55.7,58.0
2027-07-09 22:13,Mill Lane,62.0,58.8
2027-07-09 22:13,Church Farm,56.6,57.6
2027-07-09 22:14,Mill Lane,61.9,58.6
2027-07-09 22:14,Church Farm,56.2,57.7
2027-07-09 22:15,Mill Lane,66.3,64.8
2027-07-09 22:15,Church Farm,55.8,58.1
2027-07-09 22:16,Mill Lane,67.0,64.0
2027-07-09 22:16,Church Farm,55.5,57.7
2027-07-09 22:17,Mill Lane,66.8,64.6
2027-07-09 22:17,Church Farm,55.7,57.8
2027-07-09 22:18,Mill Lane,66.1,64.5
2027-07-09 22:18,Church Farm,55.5,58.2
2027-07-09 22:19,Mill Lane,67.0,65.0
2027-07-09 22:19,Church Farm,56.3,58.6
2027-07-09 22:20,Mill Lane,65.9,64.2
2027-07-09 22:20,Church Farm,56.6,58.3
2027-07-09 22:21,Mill Lane,66.4,65.0
2027-07-09 22:21,Church Farm,56.1,58.4
2027-07-09 22:22,Mill Lane,66.3,64.1
2027-07-09 22:22,Church Farm,55.9,57.6
2027-07-09 22:23,Mill Lane,66.4,65.1
2027-07-09 22:23,Church Farm,55.8,57.4
2027-07-09 22:24,Mill Lane,66.0,64.1
2027-07-09 22:24,Church Farm,56.3,57.8
2027-07-09 22:25,Mill Lane,66.2,64.0
2027-07-09 22:25,Church Farm,56.6,57.9
2027-07-09 22:26,Church Farm,55.6,57.5
2027-07-09 22:27,Church Farm,55.5,57.6
2027-07-09 22:28,Mill Lane,66.7,64.1
2027-07-09 22:28,Church Farm,55.4,58.0
2027-07-09 22:29,Mill Lane,66.2,65.1
2027-07-09 22:29,Church Farm,55.5,58.0
2027-07-09 22:30,Mill Lane,66.8,64.4
2027-07-09 22:30,Church Farm,56.6,58.0
2027-07-09 22:31,Mill Lane,60.7,57.9
2027-07-09 22:31,Church Farm,55.4,57.9
2027-07-09 22:32,Mill Lane,60.7,58.5
2027-07-09 22:32,Church Farm,56.4,58.0
2027-07-09 22:33,Mill Lane,60.4,57.7
2027-07-09 22:33,Church Farm,55.7,57.6
2027-07-09 22:34,Mill Lane,60.7,58.4
2027-07-09 22:34,Church Farm,55.6,57.5
2027-07-09 22:35,Mill Lane,61.5,58.1
2027-07-09 22:35,Church Farm,56.6,57.9
2027-07-09 22:36,Mill Lane,61.5,58.2
2027-07-09 22:36,Church Farm,56.3,58.3
2027-07-09 22:37,Mill Lane,61.0,57.5
2027-07-09 22:37,Church Farm,55.7,58.4
2027-07-09 22:38,Mill Lane,61.5,58.5
2027-07-09 22:38,Church Farm,55.8,58.2
2027-07-09 22:39,Mill Lane,61.4,58.2
2027-07-09 22:39,Church Farm,56.4,58.0
2027-07-09 22:40,Mill Lane,61.2,58.2
2027-07-09 22:40,Church Farm,55.7,58.5
2027-07-09 22:41,Mill Lane,61.5,57.5
2027-07-09 22:41,Church Farm,56.6,58.6
2027-07-09 22:42,Mill Lane,61.2,57.5
2027-07-09 22:42,Church Farm,56.5,57.6
2027-07-09 22:43,Mill Lane,61.6,58.2
2027-07-09 22:43,Church Farm,55.5,57.6
2027-07-09 22:44,Mill Lane,61.2,58.1
2027-07-09 22:44,Church Farm,56.3,58.5
2027-07-09 22:45,Mill Lane,51.7,49.4
2027-07-09 22:45,Church Farm,56.5,57.4
2027-07-09 22:46,Mill Lane,52.5,49.5
2027-07-09 22:46,Church Farm,56.4,58.3
2027-07-09 22:47,Mill Lane,52.5,50.1
2027-07-09 22:47,Church Farm,56.5,57.6
2027-07-09 22:48,Mill Lane,52.2,49.8
2027-07-09 22:48,Church Farm,56.5,58.3
2027-07-09 22:49,Mill Lane,52.0,50.0
2027-07-09 22:49,Church Farm,55.4,57.4
2027-07-09 22:50,Mill Lane,63.1,60.0
2027-07-09 22:50,Church Farm,56.4,58.1
2027-07-09 22:51,Mill Lane,62.6,59.8
2027-07-09 22:51,Church Farm,56.3,58.0
2027-07-09 22:52,Mill Lane,62.4,60.4
2027-07-09 22:52,Church Farm,56.4,57.5
2027-07-09 22:53,Mill Lane,63.1,59.9
2027-07-09 22:53,Church Farm,56.3,57.8
2027-07-09 22:54,Mill Lane,62.7,60.0
2027-07-09 22:54,Church Farm,56.6,57.5
2027-07-09 22:55,Mill Lane,62.5,60.1
2027-07-09 22:55,Church Farm,56.5,58.0
2027-07-09 22:56,Mill Lane,62.9,60.4
2027-07-09 22:56,Church Farm,56.3,57.5
2027-07-09 22:57,Mill Lane,63.5,59.6
2027-07-09 22:57,Church Farm,55.8,58.4
2027-07-09 22:58,Mill Lane,62.9,60.4
2027-07-09 22:58,Church Farm,55.6,58.4
2027-07-09 22:59,Mill Lane,62.6,59.6
2027-07-09 22:59,Church Farm,56.0,57.8
2027-07-09 23:00,Mill Lane,57.6,54.5
2027-07-09 23:00,Church Farm,50.3,49.9
2027-07-09 23:01,Mill Lane,57.3,54.1
2027-07-09 23:01,Church Farm,50.0,50.8
2027-07-09 23:02,Mill Lane,57.5,53.5
2027-07-09 23:02,Church Farm,49.7,50.9
2027-07-09 23:03,Mill Lane,57.3,54.3
2027-07-09 23:03,Church Farm,50.6,50.7
2027-07-09 23:04,Mill Lane,57.7,54.1
2027-07-09 23:04,Church Farm,49.8,51.0
2027-07-09 23:05,Mill Lane,57.5,54.5
2027-07-09 23:05,Church Farm,49.8,50.9
2027-07-09 23:06,Mill Lane,57.8,54.1
2027-07-09 23:06,Church Farm,49.9,50.1
2027-07-09 23:07,Mill Lane,51.3,47.8
2027-07-09 23:07,Church Farm,50.2,50.1
2027-07-09 23:08,Mill Lane,50.5,47.6
2027-07-09 23:08,Church Farm,50.4,50.1
2027-07-09 23:09,Mill Lane,51.5,47.8
2027-07-09 23:09,Church Farm,51.1,54.3
2027-07-09 23:10,Mill Lane,51.1,47.5
2027-07-09 23:10,Church Farm,50.9,55.0
2027-07-09 23:11,Mill Lane,50.6,48.2
2027-07-09 23:11,Church Farm,50.8,54.3
2027-07-09 23:12,Mill Lane,50.4,47.4
2027-07-09 23:12,Church Farm,51.5,54.9
2027-07-09 23:13,Mill Lane,51.4,48.4
2027-07-09 23:13,Church Farm,51.5,54.1
2027-07-09 23:14,Mill Lane,51.1,48.0
2027-07-09 23:14,Church Farm,51.1,55.0
