// Asks a set that has no weights for its total.

import ranked { SortedSet }

fn main() { Console.print("{SortedSet<Int>.new().total()}") }
