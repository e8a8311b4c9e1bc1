// The package's promise that no call panics or runs forever. `stet add` checks it, with Int keys
// and traits, and proved.stet has it proved for the other types that README.md names.
//
// There's nothing here to import, and these lines mustn't move to lattice.stet. A program that
// imports them has to prove each guard again, and its release then fails whatever its types are,
// since Stet won't rest that proof on a package's `proved require` that uses `<`.

pub module

must not panic
must terminate

import ./lattice
