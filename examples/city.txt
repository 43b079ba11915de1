# Countryside around one city, with an observatory to the east.
channels 12
reuse 3

demand 1 at 0,0 radius 3
demand 2 at -1,0 radius 1     # the suburbs
demand 3 at -1,0              # the city

forbid 1-4 at 3,-1            # the observatory listens on these
pin 5 at 0,2                  # a gateway that can't be retuned
