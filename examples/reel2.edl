TITLE: Reel 2
FCM: NON-DROP FRAME
001  BL    B  C      00:00:00:00 00:00:00:00 02:00:00:00 02:00:00:00
001  AX    B  D  012 09:15:02:00 09:15:06:00 02:00:00:00 02:00:04:00
* TO CLIP NAME: harbor wide.mov
002  AX    V  C      09:15:06:00 09:15:06:00 02:00:04:00 02:00:04:00
002  A002  V  D  024 14:02:05:00 14:02:08:00 02:00:04:00 02:00:07:00
* FROM CLIP NAME: harbor wide.mov
003  S002  A  C      14:02:05:02 14:02:08:02 02:00:04:00 02:00:07:00
004  A002  V  C      14:02:08:00 14:02:08:00 02:00:07:00 02:00:07:00
004  BL    V  D  024 00:00:00:00 00:00:01:00 02:00:07:00 02:00:08:00
