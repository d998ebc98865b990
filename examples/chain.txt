field zone     essential   versions 1+
field area     essential   versions 3+
field map      pass-along  versions 3+
field battery  one-hop     versions 2+ renewed
translate area to zone versions 3+ "riverbank"="north"

relay town version 3
relay mill version 1
relay farm version 3
link town mill
link mill farm loss 20% delay 1-3

at 10 send flood from town area="riverbank" map=0x00ff battery="80"
