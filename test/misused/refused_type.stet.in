// Makes a map or set of a type that it can't hold. test/misuse.sh fills in each such type.

import ranked

pub unique type Owed { cents: Int } must finish

fn main() { Console.print("{ranked.TYPE.new().size()}") }
