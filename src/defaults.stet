// Decides whether a report can tell a column's default from the nulls that `set default` replaced.
// If it can, a newer site is refused.
//
// That's asked at two times:
// - Once, as the plans cross the step. `is_harmless` looks at all of them together. If nothing in
//   them can tell, they stay as they are. Otherwise each use of the column is marked as :unfilled.
// - Each time that marked plans are simplified, since a later step can remove the use that could
//   tell, as a `back` that's a constant does. `trusted` then takes the marks off. It only sees one
//   expression, so `lifted_out_of` first moves a join's marks up to the expressions that read them.
//
// None of the three can do another's job. defaults.tests has reports that need each.
part defaults/blurs, defaults/trusting, defaults/lifting

import ./expressions { AnyRow, Binary, Expr, Loss, Past, Unary, cell, meaning, passes, values_of }
import ./folding { all_inlined, as_condition, replaced, tidied, tidied_outputs }
import ./meanings { Database, fits, gives }
import ./plans { Join, Plan }
import ./proofs/rereading
import ./sharing { Staged }
import ./values { Value }
