# lattice
A collection of keyed items and their traits that maintains every natural group: a set of items
together with exactly the traits that they all share.
