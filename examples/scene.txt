timeline rate 24
source interview rate 24 length 1000
source harbor    rate 24 length 500
V1 interview at 0  for 240 from 100
V2 harbor    at 48 for 46  from 0
V2 harbor    at 96 for 48  from 200
A1 interview at 0  for 48  from 101
