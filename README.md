# ribbon

A simulated lamp ribbon that scrolls news around a building through chained shift registers, and lets
urgent headlines cut in cleanly.
