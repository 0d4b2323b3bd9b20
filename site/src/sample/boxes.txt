// A name, a width x lines, and who it's for:
// speakers, or ids after @. * is any text.
// After the size, you can add a choice indent
// and the most boxes that a message may have:
//   shop = 120 x 3, indent 4, max 2 for Hilde
// Add keep last, to keep your own breaks:
//   sign = 120 x 4, max 2, keep for @sign_*
// The first row that matches takes a message.
// Any other message gets the main box.
popup = 140 x 1, max 1 for @chest_*
