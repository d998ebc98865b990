# Version 3 replaces coarse zones with exact areas, and adds a map. Can the valley use it yet?
field text     essential   versions 1+
field zone     essential   versions 1+
field area     essential   versions 3+
field map      pass-along  versions 3+
field battery  one-hop     versions 2+ renewed
field signal   one-hop     versions 1+

translate area to zone versions 3+ "riverbank"="north" "marsh"="south"

#   town --- mill --- farm --- barn
#     |        |
#   ridge --- school
relay town    version 3
relay mill    version 1
relay ridge   version 2
relay school  version 3
relay farm    version 3
relay barn    version 2

link town mill
link town ridge    loss 30% delay 4-8
link ridge school  loss 10%
link mill school
link mill farm     loss 20% delay 1-3
link farm barn

at 10 send flood from town text="Leave now" area="riverbank" map=0x00ff10 battery="80" signal="-61"
at 20 send fire from town text="Stay in" area="hilltop"  # No zone stands for the hilltop.
at 60 upgrade ridge to 3
