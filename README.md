# Village bus depot
A TCP server that loads stored messages onto buses, and keeps each until its village's receipt comes back.
