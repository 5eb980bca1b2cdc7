// Has the laws proved along with the package. Each law makes several of its real calls, and claims
// what they do together. The package's users can't import this file.

import ./laws/checked_laws
import ./laws/correction_laws
import ./laws/record_laws
import ./laws/repair_laws
import ./laws/salvage_laws
import ./laws/unchecked_laws
