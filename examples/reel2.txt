# Reel 2 of "The Harbor", as the editing system exported it.
timeline rate 24 start 02:00:00:00

source "harbor wide.mov" rate 24 start 09:15:00:00 length 00:00:06:14
source A002 rate 24 start 14:02:00:00 length 1440 slate 4A clap 14:02:01:00
source S002 rate 24 start 14:01:50:00 length 2000 slate 4A clap 14:02:01:00

edl reel2.edl
