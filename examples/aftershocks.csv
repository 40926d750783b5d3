event,station,latitude,longitude,p_time,s_time
A,CO06,-30.67,-71.63,2027-01-05T03:14:21.75Z,2027-01-05T03:14:32.76Z
A,CO02,-31.20,-71.00,2027-01-05T03:14:22.17Z,2027-01-05T03:14:33.55Z
,CO04,-32.04,-70.97,2027-01-05T03:14:25.08Z,2027-01-05T03:14:38.47Z
A,VA06,-32.56,-71.30,2027-01-05T03:14:26.08Z,2027-01-05T03:14:33.54Z
A,CO03,-30.84,-70.69,2027-01-05T03:14:28.68Z,2027-01-05T03:14:44.76Z
A,VA01,-33.02,-71.64,2027-01-05T03:14:30.56Z,2027-01-05T03:14:41.89Z
A,GO04,-30.17,-70.80,2027-01-05T03:14:35.15Z,2027-01-05T03:14:56.05Z
A,CO05,-29.92,-71.24,2027-01-05T03:14:35.66Z,2027-01-05T03:14:56.92Z
A,VA03,-32.76,-70.55,2027-01-05T03:14:36.78Z,2027-01-05T03:14:52.40Z
A,MT02,-33.26,-71.14,2027-01-05T03:14:36.71Z,2027-01-05T03:14:52.28Z
,CO02,-31.20,-71.00,2027-01-05T03:14:37.03Z,2027-01-05T03:14:52.75Z
B,CO06,-30.67,-71.63,2027-01-05T03:16:48.31Z,2027-01-05T03:16:53.22Z
C,CO02,-31.20,-71.00,2027-01-05T03:16:56.08Z,2027-01-05T03:17:07.46Z
C,CO03,-30.84,-70.69,2027-01-05T03:16:59.71Z,2027-01-05T03:17:13.54Z
B,CO05,-29.92,-71.24,2027-01-05T03:17:01.25Z,2027-01-05T03:17:16.10Z
C,GO04,-30.17,-70.80,2027-01-05T03:17:02.22Z,2027-01-05T03:17:17.71Z
,CO01,-29.98,-70.09,2027-01-05T03:17:12.63Z,2027-01-05T03:17:36.01Z
E,CO04,-32.04,-70.97,2027-01-05T03:19:16.52Z,2027-01-05T03:19:24.80Z
D,CO02,-31.20,-71.00,2027-01-05T03:19:17.85Z,2027-01-05T03:19:27.46Z
D,VA06,-32.56,-71.30,2027-01-05T03:19:20.74Z,2027-01-05T03:19:32.86Z
E,CO06,-30.67,-71.63,2027-01-05T03:19:21.61Z,2027-01-05T03:19:29.79Z
D,CO03,-30.84,-70.69,2027-01-05T03:19:25.13Z,2027-01-05T03:19:40.10Z
E,CO02,-31.20,-71.00,2027-01-05T03:19:27.61Z,2027-01-05T03:19:40.33Z
D,VA01,-33.02,-71.64,2027-01-05T03:19:27.80Z,2027-01-05T03:19:45.07Z
D,CO04,-32.04,-70.97,2027-01-05T03:19:34.17Z,2027-01-05T03:19:51.92Z
E,CO05,-29.92,-71.24,2027-01-05T03:19:35.08Z,2027-01-05T03:19:53.00Z
E,GO04,-30.17,-70.80,2027-01-05T03:19:36.17Z,2027-01-05T03:19:54.96Z
,MT02,-33.26,-71.14,2027-01-05T03:21:06.85Z,2027-01-05T03:21:12.09Z
