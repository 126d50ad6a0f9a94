# Reading a buoy's flashes

A TCP server that turns light sensor samples into a beacon's flash pattern, and checks it against the listed one.
