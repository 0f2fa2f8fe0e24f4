# Reel 1 of "The Harbor", with one fault of each kind but `slate` left in.
timeline rate 24 start 01:00:00:00

source harbor  rate 24     start 09:15:00:00  length 00:00:30:00
source gulls   rate 59.94  length 600
source skipper rate 24     start 14:02:00:00  length 00:01:00:00  slate 4A clap 14:02:01:00
source boom    rate 30     length 2000  slate 4A clap 90
source nets    rate 25     length 250
source title   rate 24     length 72
source waves   rate 24     length 00:01:00:00

V1 harbor  at 01:00:00:00 for 96  from 09:15:02:00
V1 gulls   at 01:00:04:00 for 72  from 20           dissolve 24
V1 skipper at 01:00:07:02 for 238 from 14:02:05:00
V1 nets    at 01:00:17:00 for 3   from 200
V1 harbor  at 01:00:17:03 for 69  from 09:15:05:00

V2 title   at 01:00:00:12 for 74  from 0            overlay
V2 nets    at 01:00:10:00 for 46  from 0
V2 gulls   at 01:00:12:00 for 48  from 300

A1 boom    at 01:00:07:02 for 166 from 210
A1 boom    at 01:00:14:00 for 72  from 420
A2 waves   at 01:00:00:00 for 168 from 0            wild
A2 waves   at 01:00:17:00 for 72  from 500          wild
