// The rules on when one headline may be shown.

// A tally is how many times a headline has counted as shown in its latest wording.
pub data Standing { tally: Int = 0 }
