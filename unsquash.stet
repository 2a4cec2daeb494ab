// Restores the symmetry of a distorted skull from its landmarks.
