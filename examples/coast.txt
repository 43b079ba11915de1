# Two columns of cells along a coast, with a busy port.
channels 4
reuse 2

demand 1 at 0,0 to 1,2
demand 3 at 1,1
forbid 1 at 0,0
pin 2 at 0,2
