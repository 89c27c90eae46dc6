// A simulated lamp ribbon that scrolls headlines through chained shift registers.

pub module
