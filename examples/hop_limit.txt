field text essential versions 1+

relay town version 1
relay mill version 1
relay farm version 1
relay barn version 1
link town mill
link mill farm
link farm barn

at 10 send flood from town hops 2 text="Leave now"
