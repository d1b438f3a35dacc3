# crashing

A Stet package that finds the cheapest way to finish a network of dependent tasks sooner.
