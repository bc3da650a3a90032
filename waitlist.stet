// Offers freed places to waiting candidates in turn.

pub module

import ./absences

pub type Absence = absences.Absence
